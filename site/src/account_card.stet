// The year's account, in the side panel.
import icons { Icon }
import extra/data_table
import ./account
import ./report { Report }
import ./rules/calendar
import ./stage

pub view AccountButton() {
  <button
    id="account-button"
    class="account-button"
    aria-expanded={account.lookup is not none}
    on.click={account.toggle(calendar.year_of(stage.latest.day))}
  >
    "The year's account"
    <Icon name={if account.lookup is none { icons.chevron_down } else { icons.x }}/>
  </button>
}

// The table's code is a download of its own, so that the page doesn't wait for it to open.
pub lazy view AccountCard(shown: Report) {
  live columns = [
    data_table.column("title", "Every stage", sortable: false),
    data_table.column("yours", "Yours", sortable: false),
    data_table.column("wild", "Wild", sortable: false),
  ]
  live table = data_table.table(shown.rows, row => row.title, @columns)

  task come_into_view {
    await next_draw()
    Window.scroll_into_view("account")
    Window.scroll_into_view("account-button")
  }

  <section id="account" class="account" aria-label="The account of year {shown.year}">
    <header>
      // These keep the focus when they come to the end, which a disabled button wouldn't.
      <button
        class="ghost icon"
        aria-label="Earlier year"
        aria-disabled={shown.year == shown.oldest_year}
        on.click={account.step(-1, shown)}
      >
        <Icon name={icons.chevron_left}/>
      </button>
      <h2 aria-live="polite">"Year {shown.year}"</h2>
      <button
        class="ghost icon"
        aria-label="Later year"
        aria-disabled={shown.year == shown.this_year}
        on.click={account.step(1, shown)}
      >
        <Icon name={icons.chevron_right}/>
      </button>
    </header>
    <data_table.Table table={@table} label="Year {shown.year}" cards={false}>
      view cell(row, field) {
        match field {
          "yours" => "{row.yours.with_commas()}"
          "wild" => "{row.wild.with_commas()}"
          else => if row.cause is some(cause) {
            "Died of "
            <button aria-pressed={account.lookup?.cause == cause} on.click={account.choose(cause)}>
              {row.title}
            </button>
          } else {
            {row.title}
          }
        }
      }
    </data_table.Table>
    <p class="note">{shown.note}</p>
  </section>
}
