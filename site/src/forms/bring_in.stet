// The preview of bringing in a copy, where each clash is settled. It follows the saved book, and
// saves nothing until it's confirmed.
import page
import widgets/dialog
import ../parts/labels { Message }
import ../rules/combining { Combination, Incoming, combined }
import ../rules/combining/notes { Notes }
import ../rules/combining/sides { Clash, Party, Sides }
import ../rules/comparison { Piece }
import ../rules/refusal { Refusal }
import ../rules/summary { summary }
import ../rules/tracking
import ../store
import ./copy_wording { Group, Line, plain }
import ./effects { ReadinessNotices }
import ./outcome { outcome_of }

pub view BringIn(name: Str, start: Incoming, on.close) {
  var picks = Set<Clash>()
  var opened_with = store.book
  live outcome = outcome_of(() => combined(store.book, Incoming { ..start, picks: @picks }))
  live has_changed =
    store.book != @opened_with and not tracking.is_download_of(store.book, @opened_with)

  fn confirm() {
    :allowed(found) = @outcome else return
    store.bring_in(copy store.book, found) catch _ { return }
    on.close()
  }

  <dialog.AlertDialog class="change bring-in" aria-label="Bring in “{name}”" on.close={on.close()}>
    <form on.submit={confirm()}>
      <h2 tabindex="-1" autofocus><Message text="Bring in “{name}”"/></h2>
      match @outcome {
        :allowed(found) => <Preview
          found={found}
          has_changed={@has_changed}
          picks={edit @picks}
          on.close={on.close()}
        />
        :refused(message) => {
          <p class="alert" role="status">{message}</p>
          <footer><button type="button" on.click={on.close()}>"Close"</button></footer>
        }
      }
    </form>
  </dialog.AlertDialog>
}

view Preview(found: Combination, has_changed: Bool, edit picks: Set<Clash>, on.close) {
  live listed = summary(found.before, found.after)
  live is_new = not @listed.is_empty() or found.notes != Notes {}
  live left_out = found.notes.left_out.map(each => copy_wording.left_out(found.sides, each))
  live agreed = found.agreed.map(item => copy_wording.agreement(found.sides, item))

  if @is_new {
    <div class="effects" aria-live="polite"><ReadinessNotices after={found.after}/></div>
  } else {
    <p class="alert" role="status">{Refusal.nothing_new.message()}</p>
  }
  <Clashes sides={found.sides} clashes={found.notes.clashes.keys()} picks={edit @picks}/>
  if not @left_out.is_empty() {
    <div class="left-out">
      <h3>"Left out ({@left_out.size})"</h3><Lines lines={plain(@left_out)}/>
    </div>
  }
  <div class="counts">
    if @is_new {
      for group in copy_wording.groups(found, @listed) { <Count group={group}/> }
    }
    if not @agreed.is_empty() {
      <Count group={Group { title: "Done on both sides", lines: plain(@agreed) }}/>
    }
  </div>
  <footer>
    if has_changed {
      <p class="alert warning" role="alert">
        "The book has been changed in another tab, so this is a new preview. Please look at it again."
      </p>
    }
    // Work that both did is worth confirming too, so that a later change to it doesn't clash.
    if @is_new or not @agreed.is_empty() {
      <button type="button" on.click={on.close()}>"Cancel"</button>
      <button class="primary">"Bring it in"</button>
    } else {
      <button type="button" on.click={on.close()}>"Close"</button>
    }
  </footer>
}

view Clashes(sides: Sides, clashes: [Clash], edit picks: Set<Clash>) {
  if clashes.is_empty() { return }
  <div class="clashes">
    <h3>{clashes.size.with_noun("clash", "clashes")}</h3>
    <div class="scrolled">
      for clash in clashes key clash row_height 110 {
        <Choice sides={sides} clash={clash} picks={edit @picks}/>
      }
    </div>
  </div>
}

view Choice(sides: Sides, clash: Clash, edit picks: Set<Clash>) {
  var id = page.uuid()

  <fieldset class="clash">
    <legend><Message text={copy_wording.clash_title(sides, clash)}/></legend>
    for party in Party.all {
      <label>
        <input
          type="radio"
          name="clash-{@id}"
          value={party.name}
          checked={@picks.has(clash) == (party == :theirs)}
          on.change={if party == :theirs { @picks.add(clash) } else { @picks.swap_remove(clash) }}
        />
        <span>
          <b>"{party.label}: "</b><Message text={copy_wording.version(sides, party, clash)}/>
        </span>
      </label>
    }
  </fieldset>
}

view Count(group: Group) {
  if group.lines.is_empty() {
    <p class="count muted">"{group.title} (0)"</p>
  } else {
    <details>
      <summary class="count">"{group.title} ({group.lines.size.with_commas()})"</summary>
      <Lines lines={group.lines}/>
    </details>
  }
}

view Lines(lines: [Line]) {
  <ul class="scrolled">
    for at, line in lines key at row_height 34 {
      <li>
        if not line.was.is_empty() { <Samoan pieces={line.was}/>" → " }
        if not line.now.is_empty() { <Samoan pieces={line.now}/> }
        <Message text={line.text}/>
      </li>
    }
  </ul>
}

view Samoan(pieces: [Piece]) {
  <b class="quoted" lang="sm">
    for at, piece in pieces key at {
      if piece.is_marked { <mark>{piece.text}</mark> } else { {piece.text} }
    }
  </b>
}
