// Plays generated steps on the real server and on a plain model, which keeps each set of rights as
// bits and shares no code with it. They have to accept the same steps, and show the same book.
import calls { Edit }
import server/scenarios
import ../share/market { Market }
import ../share/rights { Right }
import ./deals
import ./main { play }
import ./negotiations { Interest }
import ./novels
import ./office { Office, move_to, narrow, open_office, sign, standing }

// Four buyers want parts of a grid of four cells, so that they're always in each other's way.
type Bits = Int where 1 <= it <= 15
type Which = Int where 0 <= it <= 3

type Step =
  | ask_for(Bits)
  | send_for_signing
  | sign_it
  | send_and_sign
  | call_back
  | close
  | reopen
  | revert

const cells = rights.block([:english, :thai], [:comics, :audio])

fn rights_of(bits: Int) -> List<Right> {
  [0, 1, 2, 3].filter(at => (bits >> at) & 1 == 1).map(at => cells[at])
}

type Phase = talking | on_desk | bought | over | undone

// `told` is what the buyer has been told is sold.
data Buyer { asked: Int, told: Int = 0, phase: Phase = :talking }

fn sold_bits(buyers: [Buyer]) -> Int {
  var sold = 0
  for buyer in buyers {
    if buyer.phase is :bought { sold = sold | (buyer.asked & ~buyer.told) }
  }

  sold
}

fn Buyer.is_active(self) -> Bool { @phase is :talking | :on_desk }

fn Buyer.is_owed_call(self, sold: Int) -> Bool {
  @is_active() and ((@asked & sold) != (@asked & @told) or (@asked & ~sold) == 0)
}

// Returns none if the step should be refused.
fn Buyer.after(self, step: Step, sold: Int) -> Buyer? {
  (left, is_signed) = (@asked & ~sold, @phase is :bought | :undone)
  is_current = left != 0 and left == (@asked & ~@told)
  match step {
    :ask_for(asked) if not is_signed and asked == @asked => self
    :ask_for(asked) if not is_signed and (asked & ~sold) != 0 => Buyer {
      ..self,
      asked,
      phase: if @phase is :over { :over } else { :talking },
    }
    :send_for_signing if @phase is :on_desk or (not is_signed and is_current) => Buyer {
      ..self,
      phase: :on_desk,
    }
    :sign_it if @phase is :on_desk and is_current => Buyer { ..self, phase: :bought }
    :send_and_sign => (try @after(:send_for_signing, sold)).after(:sign_it, sold)
    :call_back if @is_owed_call(sold) and left != 0 => Buyer {
      ..self,
      told: @asked & sold,
      phase: :talking,
    }
    :close if not is_signed => Buyer { ..self, phase: :over }
    :reopen if @is_active() or (@phase is :over and left != 0) => Buyer { ..self, phase: :talking }
    :revert if @phase is :bought => Buyer { ..self, phase: :undone }
    else => none
  }
}

fn perform(office: Office, id: Str, step: Step) {
  match step {
    :ask_for(bits) => {
      was = office.mina.send(Server.negotiations.interest(id))
      change = Edit.of(was, Interest { ..was, requested: rights_of(bits) })
      _ = office.mina.send(Server.negotiations.update(id, change))
    }
    :send_for_signing => move_to(office.mina, id, :ready)
    :sign_it => sign(office.director, id)
    :send_and_sign => {
      move_to(office.mina, id, :ready)
      sign(office.director, id)
    }
    :call_back => narrow(office.mina, id)
    :close => move_to(office.mina, id, :closed)
    :reopen => move_to(office.mina, id, :inquiry)
    :revert => office.director.send(Server.deals.revert(standing(office.director, id), "Ended"))
  }
}

fn check_book(office: Office, buyers: [Buyer]) {
  shown = office.joon.send(Server.novels.board(office.novel_id)).negotiations
  sold = sold_bits(buyers)
  for at, buyer in buyers {
    gone = if buyer.phase is :bought | :undone { buyer.told } else { sold }
    expect shown[at].on_table == rights_of(buyer.asked & ~gone)
    expect shown[at].needs_call_back == buyer.is_owed_call(sold)
  }

  grid = Market(shown)
  expect grid.sold == rights_of(sold)
  for at, right in cells {
    expect shown.count(it => it.stage is :signed and it.on_table.has(right)) <= 1
    bidders = buyers.count(buyer => buyer.is_active() and (((buyer.asked & ~sold) >> at) & 1) == 1)
    expect grid.contested.has(right) == (bidders >= 2) and grid.wanted.has(right) == (bidders == 1)
  }
}

test "the book agrees with a plain model" (asked: [Bits; 4], steps: [(Which, Step); 24])
    with scenarios {
  set_time_limit(5m)
  play(() => {
    office = open_office()
    var buyers = asked.map(bits => Buyer { asked: bits })
    ids = [0, 1, 2, 3].map(at => office.record(office.mina, Interest {
      buyer: "Buyer {at}",
      requested: rights_of(asked[at]),
      advance: 1,
    }))

    for (at, step) in steps {
      expected = buyers[at].after(step, sold_bits(buyers))
      if expected is some(changed) {
        perform(office, ids[at], step)
        buyers[at] = changed
      } else {
        expect perform(office, ids[at], step) fails e and e.kind is :invalid | :forbidden
      }

      check_book(office, buyers)
    }
  })
}
