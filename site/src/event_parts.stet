// How the parts of an event are shown.
import ../../share/events { Event }
import ../../share/sports { Kind }

pub view KindName(kind: Kind) { <span class="kind-name">{kind.label}</span> }

pub view ShirtNumber(shirt: Int) { <span class="shirt">"{shirt}"</span> }

pub view TimeAndShirt(logged: Event?, is_wrong: Bool) {
  if logged is some(event) {
    <span class="time-and-shirt" class.wrong_player={is_wrong}>
      <span class="clock">"{event.at}"</span>
      " "
      <ShirtNumber shirt={event.shirt}/>
    </span>
  } else {
    <span class="muted">"—"</span>
  }
}
