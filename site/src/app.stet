import ./play { Play }
import ./rules/playbill { Act }

view Page() {
  <Play request={Act.boat.request()}/>
}
