// A table of the year's calls from builders, and what each one met if he came.
import fields
import extra/data_table { column }
import ../builders_words { goods_in }
import ../rules/accounts { dollars }
import ../rules/builders { Call }
import ../rules/calendar { date }
import ../rules/review { CallReview }

pub data Row {
  day: Int,
  goods: Text,
  answer: Text,
  recorded: Int?,
  shelf: Int?,
  // A forfeit is below zero.
  sum: Int?,
}

pub Row is fields.Fields

fn row_of(review: CallReview) -> Row {
  (call, visit) = (review.call, review.visit)
  Row {
    day: call.day,
    goods: goods_in(call),
    answer: if call.status == :declined { "Declined" } else { "Promised for {date(call.due)}" },
    recorded: visit?.recorded,
    shelf: visit?.shelf,
    sum: visit.map(_ => if call.status == :kept { call.price() } else { -call.price() }),
  }
}

pub view YearCalls(calls: [CallReview], on.pick: Call) {
  live columns = [
    column("day", "Called", width: 90),
    column("goods", "Goods", sortable: false),
    column("answer", "Your answer", sortable: false),
    column("recorded", "On the record"),
    column("shelf", "On the shelf"),
    column("sum", "Result"),
  ]
  live table = data_table.table(calls.map(row_of), row => "{row.day}", @columns, is_paged: false)

  fn pick(day: Int) {
    if calls.first_where(it => it.call.day == day) is some(review) { on.pick(review.call) }
  }

  <section class="sheet year-calls">
    <h3>"The builders' calls"</h3>
    <p class="muted">
      "The record and the shelf are as they stood when he came. Pick a promise to see how that day closed."
    </p>
    <data_table.Table table={@table} label="Builders' calls" empty="No builder called this year.">
      view cell(row, field) {
        match field {
          "day" => "{date(row.day)}"
          "answer" if row.sum is not none => <button class="link row-link" on.click={pick(row.day)}>
            {row.answer}
          </button>
          "sum" => if row.sum is some(sum) {
            <b class.danger={sum < 0}>
              "{dollars(sum.abs())} " if sum < 0 { "forfeited" } else { "gained" }
            </b>
          }
          else => "{@table.cell_text(row, field)}"
        }
      }
    </data_table.Table>
  </section>
}
