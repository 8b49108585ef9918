// Runs generated histories on the server and on a plain model, which is written from SPEC.md and
// NOTES.md, and calls none of the server's code. Ash commissions a picture, and Birch licenses it.
import server/scenarios
import ./studio {
  Client, accept_quote, agree, cover, declare_use, draft_quote, illustrator, new_client,
  open_studio, pay, permission, usual_terms, with_server,
}

type Who = ash | birch

table Area | text: Str         | countries: [Str] {
  britain  | "GB"              | ["GB"]
  both     | "FR,GB"           | ["FR", "GB"]
  abroad   | "world except GB" | ["FR", "US"]
}

// The scene takes place in 2027.
table Term | first: Int | last: Int {
  now      | 2027       | 2027
  later    | 2028       | 2028
  long     | 2027       | 2028
}

data Extent { area: Area, term: Term }

fn Extent.json(self) -> Text {
  cover(@area.text, "{@term.first}-01-01", "{@term.last}-12-31")
}

fn Extent.cells(self) -> List<Text> {
  @area.countries.flat_map(
    country => List.filled_by(@term.last - @term.first + 1, n => "{country} {@term.first + n}")
  )
}

// Each costs 300, so it's fully paid after two halves.
data Held { who: Who, extent: Extent, is_exclusive: Bool, line: Int, halves_paid: Int = 0 }
data Model { stage: Int = 0, is_canceled: Bool = false, held: List<Held> = [] }

fn Model.status(self, who: Who, use: Extent) -> Str {
  own = @held.filter(held => held.who == who)
  paid = own.filter(held => held.halves_paid == 2).flat_map(held => held.extent.cells())
  agreed = own.flat_map(held => held.extent.cells())
  if use.cells().all(cell => paid.has(cell)) { return "cleared" }
  if use.cells().all(cell => agreed.has(cell)) { "awaiting_payment" } else { "not_covered" }
}

fn Model.total_for_ash(self) -> Int {
  if @is_canceled {
    [100, 600, 1000][@stage]
  } else {
    1000 + 300 * @held.count(held => held.who == :ash)
  }
}

fn Model.can_license(self, who: Who, extent: Extent, is_exclusive: Bool) -> Bool {
  if who == :ash and @is_canceled { return false }
  rivals = @held.filter(held => held.who != who and (held.is_exclusive or is_exclusive))
  not rivals.flat_map(held => held.extent.cells()).any(cell => extent.cells().has(cell))
}

fn Model.can_cancel(self) -> Bool {
  not @is_canceled
    and not @held.any(
      held => held.who == :ash and held.halves_paid == 2 and held.extent.term.first == 2027
    )
}

type Action = license(Who, Extent, Bool) | approve | cancel | pay_half(Who) | pay_all(Who)
type Actions = List<Action> where 6 <= it.size <= 14

data Scene { clients: List<Client>, picture: Int, bills: List<Int> }

fn Scene.take_step(self, edit model: Model, action: Action) {
  ash = @clients[0].director
  match action {
    :license(who, extent, is_exclusive) => {
      client = @clients[Int(who)]
      quote =
        draft_quote(client, @picture, [permission(extent.json(), 300, is_exclusive)]).int_at("id")
      is_sent = illustrator().post("/quotes/{quote}/send", "").status() == 200
      expect is_sent == model.can_license(who, extent, is_exclusive)
      if not is_sent { return }
      line = accept_quote(client, quote).int_at("lines.size")
      model.held.push(Held { who, extent, is_exclusive, line })
    }
    :approve => {
      step = if model.stage == 0 { "approve_sketch" } else { "approve_final" }
      is_approved = ash.post("/bills/{@bills[0]}/{step}", "").status() == 200
      expect is_approved == (model.stage < 2 and not model.is_canceled)
      if is_approved { model.stage += 1 }
    }
    :cancel => {
      is_canceled = ash.post("/bills/{@bills[0]}/cancel", "").status() == 200
      expect is_canceled == model.can_cancel()
      if not is_canceled { return }
      model.is_canceled = true
      model.held.retain(held => held.who != :ash)
    }
    :pay_half(who) | :pay_all(who) => for edit held in model.held {
      if held.who != who or held.halves_paid == 2 or (who == :ash and model.stage < 2) { continue }
      halves = if action is :pay_all(_) { 2 - held.halves_paid } else { 1 }
      _ = pay(@clients[Int(who)], @bills[Int(who)], held.line, "{150 * halves}")
      held.halves_paid += halves
    }
  }
}

test "the server agrees with a plain model" (actions: Actions, use: Extent, is_finished: Bool)
    with scenarios, Keys, keys.KeyChecks = studio.secrets() {
  set_time_limit(5m)
  with_server(() => {
    ((ash, picture), birch) = (open_studio(), new_client("Birch"))

    // Birch's bill opens with a permission that's too old to matter.
    bills: List<Int> = [
      agree(ash, picture, [], usual_terms),
      agree(birch, picture, [permission(cover("GB", "2000-01-01", "2000-01-01"))]),
    ]
    scene = Scene { clients: [ash, birch], picture, bills }
    declared = scene.clients.map(client => declare_use(client, picture, use.json()).int_at("id"))

    var model = Model {}
    if is_finished {
      for _ in 0..2 { scene.take_step(edit model, :approve) }
    }

    for action in actions {
      scene.take_step(edit model, action)
      expect illustrator().get("/bills/{bills[0]}").json_at("total") == "{model.total_for_ash()}.00"
      for who in Who.all {
        expect illustrator().get("/uses/{declared[Int(who)]}").text_at("status")
          == model.status(who, use)
      }
    }
  })
}
