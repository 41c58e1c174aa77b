// A quote, as it's shown above an author's words.
import ../../share/quote { Quote }

// Each `bdi` stops right-to-left text from reordering the rest of the line.
pub view QuoteLine(quote: Quote) {
  <blockquote class="quote">
    <bdi>{quote.writer}</bdi>
    " wrote: “"
    <bdi>{quote.words}</bdi>
    "”"
    if quote.is_hidden { " " <span class="badge warning">"Hidden"</span> }
  </blockquote>
}
