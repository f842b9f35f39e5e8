// Goes round a table that may be too wide for its box. It keeps the last two columns in view, and
// says when others are out of sight.
import browser
import icons { Icon }
import page

// Where something is across the window, in pixels.
data Span { left: F64 = 0.0, width: F64 = 0.0 }

fn Span.right(self) -> F64 { @left + @width }

helper watch(selector: Str) {
  pub var span = Span {}

  task follow {
    await page.watch_rect(
      selector,
      rect => @span = rect.map(it => Span { left: it.x, width: it.width }) else Span {},
    )
  }
}

// `box` is the id of the element that the table scrolls in.
pub view WideTable(box: Str, children: view()) {
  live frame = watch("#{box}")
  live table = watch("#{box} table")
  live first = watch("#{box} thead th:first-child")
  live next_to_last = watch("#{box} thead th:nth-last-child(2)")
  live last = watch("#{box} thead th:last-child")
  live has_more_left = @frame.span.left - @table.span.left >= 1.0
  live has_more_right = @table.span.right() - @frame.span.right() >= 1.0

  // Moves by as many whole columns as fit in half the box, or else by one.
  fn scroll(direction: F64) {
    steps = document.query_selector_all("#{box} thead th + th")
      .list()
      .map(header => (header.get_bounding_client_rect().x - @first.span.right()) * direction)
      .filter(distance => distance >= 1.0)
    step = steps.filter(it => it <= @frame.span.width / 2.0).max()
      else steps.min()
      else @frame.span.width
    document.get_element_by_id(box)?.scroll_by(left: step * direction)
  }

  <div
    class="wide-table"
    class.more-right={@has_more_right}
    style.--first-width="{@first.span.width}px"
    style.--next-to-last-width="{@next_to_last.span.width}px"
    style.--last-width="{@last.span.width}px"
  >
    if @has_more_left or @has_more_right {
      <div class="more-columns" tabindex="-1">
        if @has_more_left {
          <button class="small" aria-label="More columns to the left" on.click={scroll(-1.0)}>
            <Icon name={icons.arrow_left}/>"More columns"
          </button>
        }
        if @has_more_right {
          <button class="small right" aria-label="More columns to the right" on.click={scroll(1.0)}>
            "More columns"<Icon name={icons.arrow_right}/>
          </button>
        }
      </div>
    }
    <div on.focusin={reveal_focus(box)}>children()</div>
  </div>
}

// Tab alone would leave a cell that's half under a pinned column where it is.
fn reveal_focus(box: Str) {
  focused = document.query_selector("#{box} td :focus-visible") else return
  focused.scroll_into_view(block: :nearest, inline: :nearest)
}
