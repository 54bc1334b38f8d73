// Accepting several of a site's crews at once.
import calls { ExportCall, Seen }
import tasks
import server/scenarios { kill, start }
import ../share/days { march }
import ./crews { Pick }
import ./main { play }
import ./offers
import ./province { Province, Repairs, at, recipe, wait_until }
import ./sites

// The call for Canal's crews on these days, from a list that was made when it had none.
fn accepting(repairs: Repairs, on_days: [Int]) -> ExportCall<List<Text>> {
  picks = on_days.map(day => Pick { date: march(day), beside: [], parts: repairs.usual_parts() })
  Server.crews.accept_together(repairs.canal, recipe([(1, :excavator), (2, :laborer)]), picks)
}

fn committed(province: Province) -> Int {
  (province.bato.offers() + province.viga.offers()).sum(offer => offer.committed)
}

test "crews are accepted together once, even across a restart, and are called off one by one"
    with scenarios {
  play(() => {
    repairs = Repairs()
    (eva, call) = (repairs.province.eva, accepting(repairs, [3, 5]))
    same_call = eva.with_header("idempotency-key", "k1")
    ids = same_call.send(call)
    kill()
    start([])
    expect same_call.send(call) == ids
    expect repairs.accepted(repairs.canal) == [3, 5] and committed(repairs.province) == 6
    eva.send(Server.crews.call_off(ids[0]))
    expect repairs.accepted(repairs.canal) == [5] and committed(repairs.province) == 3
  })
}

type Obstacle = part_gone | date_passed | less_work | closed | other_needs

test "if one can't be accepted none is, and the refusal names the first such date" with scenarios {
  play(() => {
    repairs = Repairs()
    Province { eva, bato, .. } = repairs.province
    call = accepting(repairs, [3, 4, 5])
    bato.client.send(Server.offers.withdraw_onward(bato.lot(5, :laborer)))
    reason: Text = match each(Obstacle.all) {
      :part_gone => {
        bato.client.send(Server.offers.withdraw_onward(bato.lot(4, :excavator)))
        "Bato no longer has 1 excavator free on Thu, Mar 4. Nothing was committed."
      }
      :date_passed => {
        wait_until(5, at(0))
        "Wed, Mar 3 has already passed."
      }
      :less_work => {
        repairs.province.edit_site(repairs.canal, site => { site.crew_days = 1 })
        "Canal doesn't need another crew on Thu, Mar 4."
      }
      :closed => {
        eva.send(Server.sites.set_open(Seen.of(repairs.province.site(repairs.canal)), false))
        "Canal doesn't need another crew on Wed, Mar 3."
      }
      :other_needs => {
        repairs.province.edit_site(repairs.canal, site => { site.needs = recipe([(2, :laborer)]) })
        "Canal's needs for Wed, Mar 3 have changed since this list was made. Nothing was committed."
      }
    }

    expect eva.send(call) fails e and e.message == reason
    expect repairs.accepted(repairs.canal).is_empty() and committed(repairs.province) == 0
  })
}

// Canal has room and work for every crew, and there are parts for two a day.
fn roomy_repairs() -> Repairs {
  repairs = Repairs()
  repairs.province.bato.offer_through(7, [(1, :excavator), (1, :laborer)])
  repairs.province.edit_site(repairs.canal, site => {
    site.crew_days = 20
    site.crews_a_day = 3
  })

  repairs
}

const other_crews =
  "Canal's crews for Thu, Mar 4 have changed since this list was made. Nothing was committed."

test "they're refused if a ticked date's crews have changed, even to as many others"
    with scenarios {
  play(() => {
    repairs = roomy_repairs()
    eva = repairs.province.eva
    seen = repairs.accept(repairs.canal, 4)
    pick = Pick { date: march(4), beside: [seen], parts: repairs.usual_parts() }
    needs = repairs.province.site(repairs.canal).details.needs
    expect eva.send(accepting(repairs, [3, 4])) fails e and e.message == other_crews
    eva.send(Server.crews.call_off(seen))
    if each(false, true) { _ = repairs.accept(repairs.canal, 4) }
    before = repairs.accepted(repairs.canal)
    expect eva.send(Server.crews.accept_together(repairs.canal, needs, [pick])) fails e
      and e.message == other_crews
    expect repairs.accepted(repairs.canal) == before
    _ = eva.send(accepting(repairs, [3, 5]))
  })
}

test "a date that can't be accepted is named before one whose crews have only changed"
    with scenarios {
  play(() => {
    repairs = roomy_repairs()
    _ = repairs.accept(repairs.canal, 3)
    expect repairs.province.eva.send(accepting(repairs, [3, 4, 4, 4])) fails e
      and e.message == "Bato no longer has 1 excavator free on Thu, Mar 4. Nothing was committed."
    expect committed(repairs.province) == 3
  })
}

test "of two engineers who confirm the same list, just one does" with scenarios {
  play(() => {
    simulate(only: [], () => {
      repairs = roomy_repairs()
      (engineers, call) =
        ([repairs.province.eva, repairs.province.admin], accepting(repairs, [3, 4]))
      replies = tasks.map_index(2, i => engineers[i].post_call(call))
      expect replies.map(reply => reply.status()).sorted() == [200, 400]
      expect repairs.accepted(repairs.canal) == [3, 4]
    })
  })
}

test "a withdrawal that races with them either stops them all, or is refused" with scenarios {
  play(() => {
    simulate(only: [], () => {
      repairs = Repairs()
      Province { eva, bato, .. } = repairs.province
      withdrawing = Server.offers.withdraw(bato.lot(5, :excavator), Seen.of(1), 1)
      replies = tasks.map_index(2, i => if i == 0 {
        eva.post_call(accepting(repairs, [3, 4, 5]))
      } else {
        bato.client.post_call(withdrawing)
      })

      expect replies.map(reply => reply.status()).sorted() == [200, 400]
      expect committed(repairs.province) == if replies[0].status() == 200 { 9 } else { 0 }
    })
  })
}

test "a coordinator can't accept crews together" with scenarios {
  play(() => {
    repairs = Repairs()
    expect repairs.province.bato.client.send(accepting(repairs, [3])) fails e
      and e.kind is :forbidden
  })
}

fn are_taken(on_days: [Int]) -> Bool {
  crews.Picks.of(on_days.map(day => Pick { date: march(day), beside: [], parts: [] })) is not none
}

expect are_taken([3]) and are_taken(List.filled(30, 3))
expect not are_taken([]) and not are_taken(List.filled(31, 3)) and not are_taken([4, 3])
