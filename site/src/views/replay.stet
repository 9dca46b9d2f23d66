// Plays the year again, a day at a time.
import icons { Icon }
import ../rules/accounts { dollars }
import ../rules/builders { Call }
import ../rules/calendar { date, days_in_year }
import ../rules/review { Review }
import ./line_story { LineStory }
import ./slider { Slider }
import ./walls { Walls }
import ./year_calls { YearCalls }

const last_day = days_in_year - 1
const day_length = 70ms

pub view Replay(review: Review) {
  var day_of_year = 0
  var is_playing = true
  var picked = review.worst_line()?.product
  live day = (review.year - 1) * days_in_year + @day_of_year

  task roll {
    run while @is_playing

    while @day_of_year < last_day {
      await sleep(day_length)
      @day_of_year += 1
    }

    @is_playing = false
  }

  fn play_or_pause() {
    if @day_of_year == last_day { @day_of_year = 0 }
    @is_playing = not @is_playing
  }

  fn pause_on(chosen: Int) {
    @is_playing = false
    @day_of_year = chosen
  }

  fn go_to(promise: Call) {
    pause_on(promise.due % days_in_year)
    @picked = promise.product
    Window.scroll_into_view("real-{promise.product.name}")
  }

  <div class="replay stack">
    <div class="transport">
      <button
        class="icon"
        aria-label={if @is_playing { "Pause the replay" } else { "Play the replay" }}
        on.click={play_or_pause()}
      >
        if @is_playing { <Icon name={icons.pause}/> } else { <Icon name={icons.play}/> }
      </button>
      <b id="replay-date">{date(@day)}</b>
      <Slider
        aria-label="Day of the replay"
        aria-valuetext={date(@day)}
        min="0"
        max={last_day}
        position={@day_of_year}
        on.set={pause_on(value)}
      />
      <p>
        <b id="missed-so-far">{dollars(review.lines.sum(line => line.unseen_by(@day)))}</b>
        " missed so far"
      </p>
    </div>
    <Walls lines={review.lines} day={@day} picked={@picked} on.pick={@picked = value}/>
    <small class="muted">
      "Dotted outlines are stock that was only on the books. Pick a bay to trace its mistakes."
    </small>
    for line in review.lines key line.product {
      if @picked == line.product { <LineStory line={line} day={@day}/> }
    }
    if review.has_desk { <YearCalls calls={review.calls} on.pick={go_to(value)}/> }
  </div>
}
