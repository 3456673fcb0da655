// Turns an HTML notice into the lines of text that its plain form would have.
import html
import text/words { is_one_of }

const line_breaks = "br p div tr li table h1 h2 h3 h4 h5 h6 pre center blockquote hr dt"

// A table's row becomes one line, so that a label stays with its value.
pub fn html_text(page: Str) -> Text {
  var text = "", is_hidden = false, is_preformatted = false
  for token in html.tokenizer(page) {
    match token {
      :start(tag) => {
        text.add(gap(tag.name))
        is_hidden = is_one_of(tag.name, "script style title")
        if tag.name == "pre" { is_preformatted = true }
      }
      :end(name) => {
        if name != "dt" { text.add(gap(name)) }
        is_hidden = false
        if name == "pre" { is_preformatted = false }
      }
      :text(run) => if not is_hidden {
        spaced = run.replace("\u{a0}", " ")
        text.add(if is_preformatted { spaced } else { spaced.replace("\n", " ") })
      }
      :comment(_) => {}
    }
  }

  text
}

fn gap(tag: Str) -> Str {
  if is_one_of(tag, line_breaks) { "\n" } else if is_one_of(tag, "td th dd") { " " } else { "" }
}
