// The scanners, the alarm and the desk that are for sale.
import icons { Icon }
import ../play
import ../rules/accounts { dollars }
import ../rules/gear { Gear, alarm_days, scanner_miss_rate }

fn describe(gear: Gear) -> Text {
  stops = "Stops {scanner_miss_rate - 1} in {scanner_miss_rate}"
  match gear {
    :till_scanner => "{stops} mix-ups between look-alikes."
    :dock_scanner => "{stops} misplaced boxes and short deliveries."
    :door_scanner => "{stops} thefts."
    :silence_alarm => "Pays for a count once a line has shown stock, unsold and uncounted, for {alarm_days} days in a row."
    :builders_desk =>
      "A builder calls every four weeks, and pays half as much again for a lot that you promise."
  }
}

pub view Equipment() {
  <ul class="offers" aria-label="Equipment">
    for gear in Gear.all {
      is_owned = play.books.gear.has(gear)
      <li class="offer" class.owned={is_owned}>
        <h3><GearIcon gear={gear}/>{gear.label}</h3>
        <p>{describe(gear)}</p>
        if is_owned {
          <span class="badge success">"Installed"</span>
        } else {
          <button
            aria-label="Buy {gear.label} for {dollars(gear.price)}"
            disabled={not play.can(:buy(gear))}
            on.click={play.decide(:buy(gear))}
          >
            "Buy · {dollars(gear.price)}"
          </button>
        }
      </li>
    }
  </ul>
}

view GearIcon(gear: Gear) {
  match gear {
    :till_scanner => <Icon name={icons.scan_barcode}/>
    :dock_scanner => <Icon name={icons.truck}/>
    :door_scanner => <Icon name={icons.door_open}/>
    :silence_alarm => <Icon name={icons.bell_ring}/>
    :builders_desk => <Icon name={icons.hard_hat}/>
  }
}
