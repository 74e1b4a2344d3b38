// Small labels that several screens use.
import icons { Icon }
import ../rules/item { Need, Status }
import ../rules/occasion { Verdict }

pub view NeedIcon(need: Need) {
  <span class="need-icon need-{need.name}">
    match need {
      :warmth => <Icon name={icons.flame}/>
      :dignity => <Icon name={icons.crown}/>
      :gift => <Icon name={icons.gift}/>
      :string => <Icon name={icons.spool}/>
    }
  </span>
}

// A need and a number, which is either an item's rating or the rating that an occasion takes.
pub view Score(need: Need, number: Int) {
  <span class="score need-{need.name}" class.nil={number == 0} title={need.label}>
    <NeedIcon need={need}/>
    <span class="sr-only">"{need.label} "</span>
    "{number}"
  </span>
}

// The sign for a thing that's dear or priceless. `label` is for a screen reader.
pub view DearSign(label: Str? = "Dear") {
  <span class="dear">
    <Icon name={icons.heart}/>
    if label is some(words) { <span class="sr-only">{words}</span> }
  </span>
}

pub view StatusBadge(status: Status) {
  <span class="stamp status-{status.name}">{status.label}</span>
}

pub view VerdictBadge(verdict: Verdict) {
  <span class="stamp verdict-{verdict.name}">{verdict.label}</span>
}
