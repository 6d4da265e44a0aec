// How a kit order stands, for its customer or an agent.
import locale
import ../../src/kit_orders { ShownOrder }

pub view OrderSummary(latest: ShownOrder) {
  <hgroup>
    <h2>
      match latest.standing {
        :waiting => "A sizing kit is waiting to be sent"
        :withdrawn(at) => "The kit order was withdrawn on {locale.moment_date(at)}"
        :sent(at) => "A sizing kit was sent on {locale.moment_date(at)}"
        :declined(_, at) => "The kit order was declined on {locale.moment_date(at)}"
      }
    </h2>
    <p>"Ordered on {locale.moment_date(latest.order.at)}, to this address:"</p>
  </hgroup>
  <blockquote class="address">{latest.order.address}</blockquote>
  if latest.standing is :declined(reason, _) {
    <p class="reason"><strong>"Reason: "</strong> {reason}</p>
  }
}
