// One bib above its entry, with each slip marked and explained.
import icons { Icon }
import ../rules/diagnosis { Cause, Setting }
import ../rules/marking { Verdict }
import ../rules/wording { columns, remarks }

pub view CauseIcon(cause: Cause) {
  match cause {
    :eyes => <Icon name={icons.eye}/>
    :memory => <Icon name={icons.brain}/>
    :fingers => <Icon name={icons.pointer}/>
    :cover => <Icon name={icons.ban}/>
  }
}

pub view Lineup(verdict: Verdict, setting: Setting) {
  <div class="lineup">
    <div class="legend"><span>"Bib"</span><span>"You"</span></div>
    for at, column in columns(verdict, setting) key at {
      <div class="step cause-{column.cause?.name else "none"}" class.right={column.is_right}>
        <span class="shown">{or_dash(column.shown)}</span>
        <span class="typed">{or_dash(column.typed)}</span>
      </div>
    }
    if verdict.is_tagged() {
      <span class="tagged">
        <Icon name={icons.check}/>if setting.kind == :photo { "Tagged" } else { "Copied" }
      </span>
    }
  </div>
}

fn or_dash(text: Str) -> Str {
  if text.is_empty() { "–" } else { text }
}

pub view LineupCard(verdict: Verdict, setting: Setting) {
  <li class="verdict">
    <Lineup verdict={verdict} setting={setting}/>
    for at, remark in remarks(verdict, setting) key at {
      <p class="remark cause-{remark.cause.name}">
        <strong><CauseIcon cause={remark.cause}/>"{remark.cause.label}. "</strong>
        {remark.sentence}
      </p>
    }
  </li>
}
