import ./play { Play }
import ./rules/playbill { Act }

view Page() {
  <div class="dark"><Play request={Act.boat.request()}/></div>
}
