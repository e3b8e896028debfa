// Recognizes a caption that's two paragraphs: its label and title in bold, and then its legend.
import ./italics
import ./items
import ./labels
import ./tokens { Token, text_of }

// A final full stop says that the title is the whole caption.
pub fn is_title(paragraph: [Token]) -> Bool {
  labels.Label { kind: :caption, size } = labels.read(paragraph) else return false
  last = paragraph.last_where(token => token.is_visible() and not may_follow_full_stop(token))
  paragraph[size..].any(token => token.kind is :word | :mark)
    and last?.shown() != "."
    and not items.is_list_or_quotation(paragraph)
    and not paragraph.any(is_image)
    and italics.is_all_bold(paragraph)
}

fn may_follow_full_stop(token: Token) -> Bool { token.shown() is "\"" | "'" | "”" | "’" | `\` }

fn is_image(token: Token) -> Bool { token.text == "![" or token.tag() == "img" }

// Returns false if the paragraph begins with a label, a run-in heading, a table or an image.
pub fn is_legend(paragraph: [Token]) -> Bool {
  first_word = paragraph.find_where(token => token.kind is :word | :mark) else paragraph.size
  labels.read(paragraph) is none
    and not labels.opens_introduction(paragraph)
    and not items.begins_table(paragraph)
    and not paragraph[..first_word].any(token => is_image(token) or token.tag() == "figure")
    and text_of(paragraph.first_items(2)) is not "<img" | `\includegraphics` | `\begin`
}
