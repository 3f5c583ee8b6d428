// How the parts of an event are shown.
import ../../share/sports { Kind }

pub view KindName(kind: Kind) { <span class="kind-name">{kind.label}</span> }

pub view ShirtNumber(shirt: Int) { <span class="shirt">"{shirt}"</span> }
