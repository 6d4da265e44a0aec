// Where a customer orders the sizing kit, and enters what they found with it.
import ../../share/fingers { Finger }
import ../../src/kit_orders
import ../../src/reports
import ./finger_record { FingerRecord }
import ./findings
import ./hands { Hands }
import ./layout { Shell }
import ./marks_form { MarksForm }
import ./my_order { MyOrder }

view KitScreen(edit finger: Finger? = none) at "/kit" in Shell {
  live my_reports = await Server.reports.mine()
  live latest_order = await Server.kit_orders.my_latest()

  <title>"Sizing kit"</title>
  <header>
    <hgroup>
      <h1>"Sizing kit"</h1>
      <p>"It has a plastic ring in every size, so you can try them all before you exchange."</p>
    </hgroup>
  </header>
  <MyOrder latest={@latest_order}/>
  <div class="fitting">
    <div class="card stack">
      <h2>"Which finger did you try the kit on?"</h2>
      <Hands trials={findings.trials(@my_reports)} chosen={@finger} on.choose={@finger = value}/>
    </div>
    if @finger is some(chosen) {
      <div class="stack">
        <MarksForm key={chosen} finger={chosen}/>
        <FingerRecord
          finger={chosen}
          all_reports={@my_reports}
          correctable={:unsettled}
          on.cross_out={await Server.reports.take_back(value)}
        />
      </div>
    } else {
      <p class="empty">"If you have a kit, choose a finger to enter what you found."</p>
    }
  </div>
}
