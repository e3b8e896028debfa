// Finds the caption in a Quarto figure or table, which is a div such as ::: {#fig-wing}.
import ./blocks { Block, attached_level, has_code, informal_level }
import ./items
import ./tokens { Token }

// Marks the last paragraph. The tokens and the blocks both end at a figure's closing fence.
pub fn mark_caption(tokens: [Token], edit blocks: List<Block>) {
  last = blocks.find_last_where(block => block.kind is not :footnote)
    else panic("a figure has an opening fence")
  Block { kind, start, end, .. } = blocks[last]
  if has_code(tokens[end..]) { return }

  // A line in bold is read as a heading, but to Quarto it's a paragraph, or the start of one.
  if kind is :heading(level, _) { blocks[last].is_caption = level >= informal_level }
  if kind is not :paragraph or items.is_list_or_quotation(tokens[start..end]) { return }
  table_end = start + items.table_end(tokens[start..end])
  if table_end == start {
    blocks[last].is_caption = true
    edit above = blocks[last - 1]
    above.is_caption = above.kind is :heading(level, _) and level == attached_level
  } else if table_end < end {
    blocks[last].end = table_end
    blocks.insert(last + 1, Block { ..blocks[last], start: table_end, end, is_caption: true })
  }
}
