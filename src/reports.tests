import server/scenarios { TestClient, kill, start }
import ../share/catalog { RingSize }
import ./account { joined }
import ./main { play }
import ./rings

// Registers a silver ring, and reports how it fits the left index finger.
pub fn try_ring(customer: TestClient, serial: Str, size: RingSize, fit: Fit) {
  _ = customer.send(Server.rings.register(serial, size, :silver))
  customer.send(Server.reports.add(serial, :left_index, fit))
}

test "every size that's been tried is remembered, through a restart" with scenarios {
  play(() => {
    ann = joined("ann")
    try_ring(ann, "RING01", 8, :tight)
    try_ring(ann, "RING02", 11, :loose)
    ann.send(Server.reports.add("RING01", :right_ring, :good))
    kill()
    start([])
    expect ann.send(Server.reports.mine()).map(it => it.trial) == [
      Trial { finger: :left_index, size: 8, fit: :tight },
      Trial { finger: :left_index, size: 11, fit: :loose },
      Trial { finger: :right_ring, size: 8, fit: :good },
    ]
  })
}

test "a repeat adds nothing, and a report that's taken back stays on record" with scenarios {
  play(() => {
    ann = joined("ann")
    try_ring(ann, "RING01", 8, :tight)
    ann.send(Server.reports.add("RING01", :left_index, :tight))
    expect ann.send(Server.reports.mine()).size == 1

    ann.send(Server.reports.take_back(1))
    ann.send(Server.reports.add("RING01", :left_index, :tight))
    expect ann.send(Server.reports.mine()).map(it => it.is_crossed_out) == [true, false]
  })
}

test "nobody reports on someone else's ring, or takes back their report" with scenarios {
  play(() => {
    (ann, bo) = (joined("ann"), joined("bo"))
    try_ring(ann, "RING01", 8, :tight)
    expect bo.send(Server.reports.add("RING01", :left_index, :loose)) fails e
      and e.kind is :not_found
    expect bo.send(Server.reports.take_back(1)) fails e and e.kind is :not_found
    expect bo.send(Server.reports.mine()).is_empty()
  })
}
