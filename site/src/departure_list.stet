// The stations that had left a contest by the time that it closed.
import ../../src/departures { Departure, How }

pub view DepartureList(left: List<Departure>) {
  if not left.is_empty() {
    <section class="departures">
      <h2>"Stations that left"</h2>
      <ul class="list">
        for i, departure in left key i {
          <li>
            <div>
              <span class="call">{departure.station.call}</span>
              ", {departure.station.operator}, {how_text(departure.how)}"
            </div>
          </li>
        }
      </ul>
    </section>
  }
}

fn how_text(how: How) -> Text {
  match how {
    :withdrew => "withdrew"
    :taken_out(manager) => "taken out by {manager}"
    :unknown => "left"
  }
}

expect how_text(:unknown) == "left"
