// A row as it's drawn: its two sides, with the sign between them.
import ../reading { Side, area, span }
import ../row { Row }
import ../words { amount, amounts, ice_creams, relation_of, sum_of, term_in_brief }
import ./session { session }

// A row is on its turn's card, and may be an entry in the list too. An entry is smaller, and the
// picked patch stands out in it.
pub table Form | class: Literal {
  card_row     | "card-row"
  entry        | "entry"
}

// The children are the caption, which goes above the sides.
pub view RowButton(play: session, row: Row, form: Form, children: view(), ...button) {
  featured: Int? = if form == :entry { play.patch } else { none }

  <button class="plain row-button {form.class}" aria-pressed={play.outlined == row} ...>
    <span class="caption">children()</span>
    <Area play={play} row={row} side={:orange} featured={featured}/>
    <span class="relation">" {relation_of(row)} "</span>
    if row.fact == :takings {
      <span class="area sold">
        <span class="sum">{amount(row.scale.least)}</span>
        <small>" {ice_creams(row.scale.least)}"</small>
      </span>
    } else {
      <Area play={play} row={row} side={:blue} featured={featured}/>
    }
  </button>
}

// One side of a row, with what it comes to by the player's marks. `featured` is a patch.
view Area(play: session, row: Row, side: Side, featured: Int?) {
  terms = area(row.scale, side)

  <span class="area {side.name}">
    <span class="sum">
      if featured is not none and not terms.is_empty() {
        for i, term in terms {
          if i > 0 { " + " }
          if term.patch == featured {
            <mark>{term_in_brief(term)}</mark>
          } else {
            {term_in_brief(term)}
          }
        }
      } else {
        {sum_of(terms)}
      }
    </span>
    <small>" {amounts(span(row.scale, side, play.marks))}"</small>
  </span>
}
