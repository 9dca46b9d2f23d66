// One line's year as a chart, and the mistakes behind the difference on the replay's day.
import ../rules/calendar { date, days_in_year }
import ../rules/review { LineReview }
import ./chart { Chart, Point, steps }
import ./reconciliation { Reconciliation }

pub view LineStory(line: LineReview, day: Int) {
  <div class="story">
    <section class="sheet">
      <h3>"{line.product.label}, all year"</h3>
      <TruthChart line={line} day={day}/>
      <ul class="legend">
        <li class="for-record">"On the books"</li>
        <li class="for-shelf">"On the shelf"</li>
        <li class="for-phantom">
          "In stock, but not there: {line.phantom_days().size.with_noun("day", "days")}"
        </li>
        <li class="for-count">{line.diary.count_days.size.with_noun("count", "counts")}</li>
      </ul>
    </section>
    <section class="sheet">
      <h3>"The difference on {date(day)}"</h3>
      if line.closing_on(day) is some(closing) {
        <Reconciliation product={line.product} audit={closing.audit}/>
      } else {
        <p class="muted">"This line wasn't on sale that day."</p>
      }
    </section>
  </div>
}

view TruthChart(line: LineReview, day: Int) {
  live recorded =
    line.diary.closings.map(it => Point { day: it.audit.day, units: it.audit.recorded })
  live real = line.diary.closings.map(it => Point { day: it.audit.day, units: it.audit.shelf })
  live figures = (@recorded + @real).map(point => point.units)

  <Chart
    label="Recorded and real stock through the year"
    least={@figures.min() else 0}
    most={@figures.max() else 0}
    count_days={line.diary.count_days}
    shaded_days={line.phantom_days()}
    today={day}
  >
    <path class="real-line" d={steps(@real)}/>
    <path class="recorded-line" d={steps(@recorded)}/>
  </Chart>
}
