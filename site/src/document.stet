// The stylesheet as it was given.
import json { Json }

pub data Document { name: Text = "", source: Text = "" }
pub Document is Json

// A text field turns every line ending into "\n", so a file that had only "\r\n" gets those back.
pub fn Document.edited(self, text: Str) -> Document {
  has_returns = @source.has('\n') and @source.count("\r\n") == @source.count("\n")
  Document {
    name: if @name.is_empty() { "styles.css" } else { @name },
    source: if has_returns and not text.has('\r') { text.replace("\n", "\r\n") } else { text },
  }
}

// "theme.css" becomes "theme.named.css", so that a download doesn't replace the original.
pub fn Document.renamed(self, ending: Str) -> Text { "{@name.trim_suffix(".css")}.{ending}" }
