// Shortens a listed authority, as some journals ask.
import ./authority { initialed }
import ./tokens { Token, split, text_of }

const year_leads = ascii_set(", ")
const brackets = ascii_set("()[]")

// Returns "(Hübner)" for "(Hübner, [1808])", and none if that leaves no author.
pub fn without_year(listed: Str) -> Text? {
  all = split(listed)
  var kept = "", rest = all[..]
  while rest.find_where(begins_with_year) is some(first) {
    var start = first, end = first + 1
    while rest.get(end) is some(next) and continues_date(next) { end += 1 }
    if (rest.get(start - 1)?.text, rest.get(end)?.text) is (some("["), some("]"))
        | (some("("), some(")")) {
      start -= 1
      end += 1
    }

    kept.add(text_of(rest[..start]).trim_end_chars(year_leads))
    rest = rest[end..]
  }

  kept.add(text_of(rest))
  if kept.trim_chars(brackets).is_empty() { none } else { kept }
}

fn begins_with_year(token: Token) -> Bool {
  token.text.size >= 4 and token.text.bytes[..4].all(c => c.is_digit())
}

// A date may be a range, as in 1809–13, or be in doubt.
fn continues_date(token: Token) -> Bool {
  token.text[0].is_digit() or token.shown() is "–" | "/" | "?"
}

// Returns "(L., 1763)" for "(Linnaeus, 1763)".
pub fn with_initial(listed: Str) -> Text {
  author = without_year(listed) else return listed
  surname = author.trim_chars(brackets)
  if initialed.has(surname) { listed.replace(surname, "{surname[..1]}.") } else { listed }
}

test without_year {
  "Meigen, 1830"                     => "Meigen"
  "(Hübner, [1808])"                 => "(Hübner)"
  "(De Geer 1776)"                   => "(De Geer)"
  "Drury,1773a"                      => "Drury"
  "Drury (1773)"                     => "Drury"
  "Li, Wu & Xu, 2015"                => "Li, Wu & Xu"
  "Smith et al., 2015"               => "Smith et al."
  "([Denis & Schiffermüller], 1775)" => "([Denis & Schiffermüller])"
  "[Hübner, 1808]"                   => "[Hübner]"
  "Hübner, [1809-1813]"              => "Hübner"
  "Hübner, [1809–13?]"               => "Hübner"
  "Hübner, 1816 [1819]"              => "Hübner"
  "Drury, 1773 (nec Li)"             => "Drury (nec Li)"
  "M&#252;ller, 1775"                => "M&#252;ller"
  "L."                               => "L."
  "([1808])"                         => none
}

test with_initial {
  "(Linnaeus, 1763)"       => "(L., 1763)"
  "Fabricius, [1793]"      => "F., [1793]"
  "Linnaeus"               => "L."
  "L., 1758"               => "L., 1758"
  "O. Fabricius, 1780"     => "O. Fabricius, 1780"
  "Linnaeus & Smith, 1780" => "Linnaeus & Smith, 1780"
  "Latreille, 1802"        => "Latreille, 1802"
  "1758"                   => "1758"
}
