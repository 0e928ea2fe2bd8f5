import calls { Edit }
import tasks
import server/scenarios { wait }
import ./helpers { desk_piece, gel_pack, lead_of, make_move, make_ready, stocked }
import ./main { play }
import ./people { invited }
import ./stock

with scenarios

test "a pack goes from dirty to ready, and can't skip a step" {
  play(() => {
    wes = stocked().washer
    expect make_move(wes, :chill, ["G-01"]) fails e
      and e.message == "G-01 is dirty, so it can't be put in to chill."
    make_move(wes, :wash, ["G-01"])
    expect make_move(wes, :chill, ["G-01"]) fails e and e.message.contains("is drying")
    wait(1h)
    make_move(wes, :chill, ["G-01"])
    wait(23h)
    expect desk_piece(wes, "G-01").condition is :chilling
    wait(1h)
    expect desk_piece(wes, "G-01").condition is :ready
    make_move(wes, :take_out, ["G-01"])
    make_move(wes, :chill, ["G-01"])
    expect desk_piece(wes, "G-01").condition is :chilling
  })
}

test "only warehouse staff can sign a piece off as washed" {
  play(() => {
    (depot, ann) = (stocked(), lead_of("Eastside", "ann").client)
    dirty = desk_piece(depot.coordinator, "C-01")
    expect dirty.moves == [:set_aside]
    washing = Server.handling.move(:wash, [dirty.seen])
    expect ann.send(washing) fails e and e.kind is :forbidden
    expect depot.coordinator.send(washing) fails e
      and e.message == "Only warehouse staff can sign a piece off as washed."
    depot.washer.send(washing)
  })
}

test "a wash isn't signed off from a screen that's behind, and then none of the batch is" {
  play(() => {
    wes = stocked().washer
    seen = ["C-01", "C-02"].map(tag => desk_piece(wes, tag).seen)
    make_move(wes, :wash, ["C-02"])
    make_move(wes, :soil, ["C-02"])
    expect wes.send(Server.handling.move(:wash, seen)) fails e
      and e.message == "C-02 has changed since you saw it, and is now dirty."
    expect desk_piece(wes, "C-01").condition is :dirty
  })
}

test "of two people who reach for the last freezer slots, one is told that it's full" {
  play(() => {
    depot = stocked()
    staff = [depot.washer, invited("val", :warehouse).0]
    make_move(depot.washer, :wash, ["P-01", "P-02"])
    make_ready(depot, ["G-01", "G-02", "G-03"])
    seen = ["P-01", "P-02"].map(tag => desk_piece(depot.washer, tag).seen)
    simulate(only: [], () => {
      replies = tasks.map_index(2, i => staff[i].post_call(Server.handling.move(:chill, [seen[i]])))
      expect replies.count(reply => reply.status() == 200) == 1
      expect replies.any(reply => reply.contains("The freezer is 1 slot short for that."))
    })
  })
}

test "the freezer can't shrink, or its contents grow, past what fits" {
  play(() => {
    depot = stocked()
    make_ready(depot, ["G-01", "G-02", "G-03", "G-04"])
    expect depot.coordinator.send(Server.stock.resize_freezer(Edit.of(6, 3))) fails e
      and e.message == "What's in the freezer now would need 4 slots. Take some out first."
    var bigger = gel_pack()
    bigger.recovery.freezer_slots = 2
    expect depot.coordinator.send(
      Server.stock.change_model(depot.gel, Edit.of(gel_pack(), bigger))
    ) fails e and e.message.contains("would need 8 slots")
  })
}
