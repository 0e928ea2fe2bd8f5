// The catalog's cards, and the fields that narrow them.
import icons { Icon }
import text_search
import ../../share/gear { Kind, Line, Quantity, Recovery }
import ../../src/catalog { Limit, Offer }
import ./layout { Field }

pub view Offers(offers: List<Offer>, edit lines: List<Line>) {
  var words = ""
  var kind: Kind? = none
  var least_liters: Int? = none
  var least_hours: Int? = none
  live matching = offers.filter(offer => {
    model = offer.model
    (@kind is none or @kind == model.kind)
      and model.liters >= (@least_liters else 0)
      and model.cold_hours >= (@least_hours else 0)
      and text_search.contains("{model.name} {model.description}", @words.trim())
  })

  <search class="filters">
    <Field label="Search" type="search" value={edit @words}/>
    <label>
      "Kind"
      <select value={edit @kind}>
        <option value="">"All gear"</option>
        for choice in Kind.all { <option value={choice.name}>{choice.plural}</option> }
      </select>
    </label>
    <Field
      label="Liters, at least"
      type="number"
      min="0"
      placeholder="Any"
      value={edit @least_liters}
    />
    <Field
      label="Hours cold, at least"
      type="number"
      min="0"
      placeholder="Any"
      value={edit @least_hours}
    />
  </search>
  if offers.is_empty() {
    <p class="empty">"The food bank hasn't listed any gear yet."</p>
  } else if @matching.is_empty() {
    <p class="empty">"Nothing matches. Two smaller coolers may do the job of one large one."</p>
  }
  <ul class="offers">
    for offer in @matching {
      <OfferCard
        offer={offer}
        ice={offers.first_where(it => it.id == offer.model.ice?.model_id)}
        lines={edit @lines}
      />
    }
  </ul>
}

// `ice` is what a cooler is packed with to make a kit, if any of that is in service.
view OfferCard(offer: Offer, ice: Offer?, edit lines: List<Line>) {
  live model = offer.model
  live packs = @model.ice?.quantity else 1

  <li class="card offer">
    <header>
      <span class="kind kind-{@model.kind.name}"><KindIcon kind={@model.kind}/></span>
      <hgroup>
        <h2>{@model.name}</h2>
        <p>
          if ice is some(pack) {
            "Kit with {@packs} × {pack.model.name}"
          } else {
            {@model.kind.title}
          }
        </p>
      </hgroup>
    </header>
    <dl class="specs">
      <div>
        <dt>
          if @model.kind is :ice_pack { "Cools" } else { "Holds" }
        </dt>
        <dd>"{@model.liters} L"</dd>
      </div>
      <div><dt>"Cold for"</dt><dd>"{@model.cold_hours} h"</dd></div>
      <div>
        <dt>"Recovers in"</dt>
        <dd data-tip={steps_of(@model.recovery)}>"{@model.recovery.hours()} h"</dd>
      </div>
    </dl>
    <p class="muted">{@model.description}</p>
    <footer>
      <Stock offer={offer} ice={ice} packs={@packs} lines={@lines}/>
      if ice is some(pack) {
        <button
          class="small ghost"
          aria-label="Add {@model.name}, cooler only"
          disabled={left(offer, @lines) < 1}
          on.click={add(edit @lines, offer.id, 1)}
        >
          "Cooler only"
        </button>
        <button
          class="small"
          aria-label="Add {@model.name} kit"
          disabled={left(offer, @lines) < 1 or left(pack, @lines) < @packs}
          on.click={
            add(edit @lines, offer.id, 1)
            add(edit @lines, pack.id, @packs)
          }
        >
          "Add kit"
        </button>
      } else {
        <button
          class="small"
          aria-label="Add {@model.name}"
          disabled={left(offer, @lines) < 1}
          on.click={add(edit @lines, offer.id, 1)}
        >
          "Add"
        </button>
      }
    </footer>
  </li>
}

// What's free besides what is in the booking already.
view Stock(offer: Offer, ice: Offer?, packs: Int, lines: List<Line>) {
  own = offer.availability else return
  free = left(offer, lines)
  kits = min(free, (ice.map(pack => left(pack, lines)) else 0) / packs)

  if own.free == 0 {
    <span class="status danger">{why_none(own.limit)}</span>
  } else if free <= 0 {
    <span class="status primary">"All in your booking"</span>
  } else if offer.model.ice is none {
    <span class="status success">"{free} free"</span>
  } else if kits <= 0 {
    <span class="status warning">"{free} free, no ice"</span>
  } else {
    <span class="status success">"{kits.with_noun("kit", "kits")} free"</span>
  }
}

table why_none(limit: Limit) -> Str {
  :promised     => "All booked"
  :too_soon     => "Not ready in time"
  :freezer_full => "No freezer room"
}

pub view KindIcon(kind: Kind) {
  match kind {
    :cooler => <Icon name={icons.package}/>
    :ice_pack => <Icon name={icons.snowflake}/>
    :freezer => <Icon name={icons.refrigerator}/>
  }
}

pub fn steps_of(recovery: Recovery) -> Text {
  "Wash {recovery.wash_hours} h, dry {recovery.dry_hours} h, chill {recovery.chill_hours} h"
}

// How many more of an offer could be added.
fn left(offer: Offer, lines: [Line]) -> Int {
  (offer.availability?.free else 0)
    - lines.filter(it => it.model_id == offer.id).sum(it => it.quantity)
}

// Adds to a line, or takes from it, and removes one that falls to nothing.
pub fn add(edit lines: List<Line>, model_id: Str, change: Int) {
  position = lines.find_where(line => line.model_id == model_id)
  total = change + (position.map(i => Int(lines[i].quantity)) else 0)
  match (position, Quantity.of(total)) {
    (some(i), some(quantity)) => lines[i].quantity = quantity
    (none, some(quantity)) => lines.push(Line { model_id, quantity })
    (some(i), none) if total < 1 => _ = lines.remove(i)
    else => {}
  }
}
