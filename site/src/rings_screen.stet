// A customer's first screen, which lists their rings.
import icons { Icon }
import ../../src/reports { ShownReport }
import ../../src/rings { ShownRing }
import ./findings
import ./layout { Shell }
import ./register_dialog { RegisterDialog }
import ./ring_picture { RingPicture }
import ./ring_status { RingStatus }
import ./welcome { HowItWorks }

view RingsScreen() at "/rings" in Shell {
  live my_rings = await Server.rings.mine()
  live my_reports = await Server.reports.mine()
  var is_registering = false

  <title>"My rings"</title>
  <header>
    <hgroup>
      <h1>"My rings"</h1><p>"Tell us how a ring fits, and we'll find the next size."</p>
    </hgroup>
    <button class.primary={@my_rings.is_empty()} on.click={@is_registering = true}>
      <Icon name={icons.plus}/>
      "Register a ring"
    </button>
  </header>
  if @my_rings.is_empty() {
    <HowItWorks/>
  }
  <ul class="ring-cards">
    for ring in @my_rings { <RingCard ring={ring} my_reports={@my_reports}/> }
  </ul>
  if @is_registering { <RegisterDialog on.close={@is_registering = false}/> }
}

view RingCard(ring: ShownRing, my_reports: List<ShownReport>) {
  <li class="card ring-card">
    <RingPicture size={ring.size} finish={ring.finish}/>
    <div>
      <h2><a href="/rings/{ring.serial}">"{ring.finish.label}, size {ring.size}"</a></h2>
      <p class="serial">{ring.serial}</p>
      <RingStatus ring={ring} all_reports={my_reports}/>
    </div>
    <span class="next-step">{next_step(ring, my_reports)} <Icon name={icons.arrow_right}/></span>
  </li>
}

fn next_step(ring: ShownRing, my_reports: [ShownReport]) -> Text {
  match ring.stage {
    :in_use if findings.last_finger(my_reports, ring.serial) is none => "Tell us how it fits"
    :in_use => "See our advice"
    :requested(_) => "Follow your request"
    :declined(_, _) => "Read why"
    :approved(_) => "Send it back"
    :returned(_, _) | :paid(_, _, _) => "See the details"
  }
}
