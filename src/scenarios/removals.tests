// Titles that a viewer removes, and the presses of play that bring them back.
import server/scenarios { CommandResult }
import ./inputs { Session, march, removal }
import ./machine { keeper, saves_of, with_keeper }
import ./outputs { next, removed, resume, routine, urgent }

const removed_at = march(4, "20:10")

test "a removed title stays off the list from one run to the next" with scenarios {
  with_keeper(() => {
    for input in [removal("ann", removed_at), Session("ann").begin()] {
      expect keeper("run", input).exit_code == 0
      expect keeper("list ann") == CommandResult {}
    }

    on_phone = Session("ann", start: removed_at + 1s, device: "phone")
    expect keeper("run", on_phone.begin(7s)).exit_code == 0
    expect keeper("list ann").stdout.contains(`"position_ms":7000`)
  })
}

test "a removed title comes back though the press of play is lost, and is judged afresh later"
    with scenarios {
  with_keeper(() => {
    ann = Session("ann", start: march(5, "20:00"))
    (bob, cy, dee, eve) = (Session("bob"), Session("cy"), Session("dee"), Session("eve"))
    first = removal("ann", removed_at)
      + ann.line(1, 5s, 5s)
      + ann.line(2, 1450s, 1450s, :stopped)
      + bob.watch(0s, 5m, :paused)
      + removal("bob", removed_at)
      + bob.line(3, 20m, 305s)
      + bob.line(4, 20m + 5s, 310s)
      + cy.begin()
      + removal("cy", removed_at)
      + cy.line(121, 605s, 605s)
      + cy.line(122, 610s, 610s)
      + removal("dee", removed_at)
      + dee.line(121, 605s, 605s)
      + dee.line(122, 610s, 610s)
      + removal("eve", removed_at)
      + eve.line(1, 10m, 5s)
      + eve.line(2, 10m + 5s, 10s)
    expect saves_of(first) == [
      urgent("ann", next("s1e2")),
      urgent("bob", resume("s1e1", 310s)),
      urgent("cy", removed),
      urgent("dee", resume("s1e1", 610s)),
      urgent("eve", removed),
    ]

    late = bob.line(2, 20m - 5s, 5m) + dee.line(7, 35s, 35s)
    expect saves_of(late) == [urgent("dee", removed), routine("bob", resume("s1e1", 310s))]
  })
}
