// How numbers are written on the page.

// Without this, a browser may break a line between a sign and the ¥ that follows it.
const word_joiner = "\u{2060}"

pub fn yen(amount: Int) -> Text {
  sum = "¥{amount.abs().with_commas()}"
  if amount < 0 { "−{word_joiner}{sum}" } else { sum }
}

pub fn signed_yen(amount: Int) -> Text {
  if amount > 0 { "+{word_joiner}{yen(amount)}" } else { yen(amount) }
}

pub fn units(count: Int) -> Text { count.with_noun("unit", "units") }

pub fn markdown_label(markdown: Int) -> Text {
  if markdown == 0 { "Full price" } else { "{markdown}% off" }
}

// Names one week or facing, or a range of them, as in "weeks 3–5".
pub fn span(noun: Str, first: Int, last: Int) -> Text {
  if first == last { "{noun} {first}" } else { "{noun}s {first}–{last}" }
}

expect [yen(0), yen(-1200), signed_yen(1200), signed_yen(0)]
  == ["¥0", "−\u{2060}¥1,200", "+\u{2060}¥1,200", "¥0"]

expect [span("week", 3, 3), span("facing", 1, 4)] == ["week 3", "facings 1–4"]

test "a sign is always joined to its sum" (amount: i32) {
  for text in [yen(amount), signed_yen(amount)] {
    sign = text.cut_text("¥").0
    expect sign.is_empty() or sign.ends_with("\u{2060}")
  }
}
