// The studio's record of the person's matches.
import fields
import icons { Icon }
import extra/data_table
import widgets/dialog
import widgets/toasts
import ./canvas { Canvas }
import ./chip { Chip }
import ./eyes { Match }
import ./notebook
import ./screens { Order }
import ./session
import ./sitting
import ./trials
import ./verdicts { Verdict }
import ./wheel
import ./wording

data Row { number: Int, name: Text, fade_ms: Int }
Row is fields.Fields

const columns = [
  data_table.column("name", "Color", sortable: false),
  data_table.column("stared_at", "You stared at", sortable: false, has_data: false),
  data_table.column("ghost", "You saw", sortable: false, has_data: false),
  data_table.column("fade_ms", "It lasted", numeric: true),
  data_table.actions_column("Remove"),
]

pub view Ghosts(order: Order) {
  live has_doubts = verdicts.judge(sitting.painted_for).has(:doubtful)

  // An action outlives its view, so a question would wait for the studio to come back.
  task drop_question_on_leaving {
    on_exit(() => forget_all.stop())
    await until false
  }

  <section class="ledger" aria-labelledby="ghosts">
    <div class="stack">
      <h2 id="ghosts">"Your ghosts"</h2>
      <p class="muted">
        "Each color of the outer ring should leave you the ghost that's just inside it. "
        "The dots are your matches."
        if @has_doubts {
          " The square ones are doubtful, and the rings leave them out."
        }
      </p>
      <Canvas
        class="wheel"
        drawing={wheel.draw(sitting.painted_for)}
        aria-label="Your ghost wheel"
      />
    </div>
    <div class="stack">
      <Matches matches={sitting.painted_for} order={order}/>
      if not sitting.painted_for.is_empty() {
        <div class="row">
          <button class="ghost end" on.click={forget_all()}>"Start over with new eyes"</button>
        </div>
      }
    </div>
    <dialog.ConfirmDialog/>
    <toasts.ToastList/>
  </section>
}

view Matches(matches: List<Match>, order: Order) {
  live rows = List.filled_by(matches.size, i => row_for(i + 1, matches[i]))
  live judged = verdicts.judge(matches)
  live table = data_table.table(
    @rows,
    row => "{row.number}",
    columns,
    query: data_table.Query { sort: order },
    is_paged: false,
    on.query: sitting.sort_matches(value.sort),
  )

  <data_table.Table table={@table} label="Your matches" empty="Your matches will be listed here.">
    view cell(row, field) {
      matched = matches.get(row.number - 1) else return
      verdict = @judged.get(row.number - 1) else return
      match field {
        "name" => <Title name={row.name} matched={matched} verdict={verdict}/>
        "stared_at" => <Chip shown={matched.stared_at}/>
        "ghost" => <Chip shown={matched.ghost}/>
        "fade_ms" => "{wording.in_seconds(matched.fade_ms)}"
        else => <button
          class="ghost icon"
          aria-label="Remove match {row.number}"
          on.click={if event.click_count <= 1 { remove(matched) }}
        >
          <Icon name={icons.x}/>
        </button>
      }
    }
  </data_table.Table>
}

// An odd match's word and button go with its name, since there's no room for another column.
view Title(name: Str, matched: Match, verdict: Verdict) {
  <span class="title">
    <span>{name}</span>
    if word_for(verdict) is some(word) { <em class="verdict">{word}</em> }
    if verdict is :doubtful | :trusted {
      // It's one button, so that it keeps the focus. A double click mustn't undo itself.
      <button
        class="small"
        on.click={if event.click_count <= 1 { notebook.set_vouched(matched, verdict == :doubtful) }}
      >
        if verdict == :doubtful { "Use it anyway" } else { "Leave it out" }
      </button>
    }
  </span>
}

table word_for(verdict: Verdict) -> Str? {
  :usual     => none
  :confirmed => "Confirmed"
  :trusted   => "Trusted"
  :doubtful  => "Doubtful"
}

fn row_for(number: Int, matched: Match) -> Row {
  patch = trials.patches.first_where(it => it.color == matched.stared_at)
  Row { number, name: patch?.name else "Another color", fade_ms: matched.fade_ms }
}

action remove(matched: Match) {
  overlap if running

  removal = notebook.remove(matched) else return
  is_undone = await toasts.show_with_button("Match removed", "Undo")
  if is_undone and not notebook.restore(removal) {
    toasts.show("That match was forgotten with the rest, in another tab.")
  }
}

action forget_all() {
  skip if running

  is_sure = await dialog.confirm(
    "Forget every match?",
    detail: "This can't be undone. Do it before a friend takes a turn.",
    accept: "Forget them",
    is_destructive: true,
  )

  if is_sure {
    remove.stop()
    notebook.clear()
  }

  // Enter that's held down would otherwise open and close the dialog fast enough to flash.
  await sleep(Duration.from_ms(session.steady_ms))
}
