// A chart of one year. Whatever is drawn in it has days across and units up.
import ../rules/calendar { Month, days_in_year }
import ../rules/products { box_size }

pub data Point { day: Int, units: Int }

// A stepped line, which breaks where days are missing.
pub fn steps(points: [Point]) -> Text {
  var path = ""
  for i, point in points {
    follows_on = i > 0 and points[i - 1].day == point.day - 1
    path += if follows_on {
      "V{point.units}h1"
    } else {
      "M{point.day % days_in_year} {point.units}h1"
    }
  }

  path
}

expect steps([
  Point { day: 364, units: 12 },
  Point { day: 365, units: -1 },
  Point { day: 370, units: 3 },
]) == "M0 12h1V-1h1M6 3h1"

// The scale runs in whole boxes, and takes in both `least` and `most`.
pub view Chart(
  label: Str,
  least: Int,
  most: Int,
  count_days: [Int],
  shaded_days: [Int] = [],
  today: Int? = none,
  children: view(),
) {
  live top = max(most.ceil_div(box_size), 2) * box_size
  live bottom = min(least.floor_div(box_size), 0) * box_size
  live span = @top - @bottom
  live tick = @span.ceil_div(5 * box_size) * box_size

  <div class="chart">
    <div class="plot">
      for index in @bottom / @tick..=@top / @tick {
        <span class="tick" style.top="{F64(@top - index * @tick) * 100.0 / F64(@span)}%">
          <i>"{index * @tick}"</i>
        </span>
      }
      <svg
        viewBox="0 {-@top} {days_in_year} {@span}"
        preserveAspectRatio="none"
        role="img"
        aria-label={label}
      >
        <g transform="scale(1 -1)">
          <path
            class="shaded"
            d={shaded_days.map(day => "M{day % days_in_year} {@bottom}h1V{@top}h-1z").join("")}
          />
          for day in count_days {
            <path class="count-mark" d="M{day % days_in_year} {@bottom}V{@top}"/>
          }
          children()
          if today is some(day) {
            <path class="today" d="M{day % days_in_year}.5 {@bottom}V{@top}"/>
          }
        </g>
      </svg>
    </div>
    <div class="months" aria-hidden="true">
      for month in Month.all { <span>{month.label}</span> }
    </div>
  </div>
}
