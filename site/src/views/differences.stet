// What scheduling an offer would do to the day's calls.
import ../model/difference { CallDifference }
import ../model/group { Group }
import ../model/proposal { Plan }
import ../offer
import ./words

pub view Differences(plan: Plan) {
  <div class="changes">
    <h3 class="eyebrow">"What the picked plan changes"</h3>
    <ul>
      for i, (who, difference) in offer.differences_of(plan) key i {
        <Row group={who} difference={difference}/>
      }
    </ul>
  </div>
}

view Row(group: Group, difference: CallDifference) {
  <li>
    <b>{group.label}</b>
    match difference {
      :new(call) => {
        <span class="new">"new"</span><span>{words.span(call)}</span>
      }
      :canceled(call) => {
        <span class="canceled">"canceled"</span><span>{words.span(call)}</span>
      }
      :moved(from, to) => {
        <span>"moved"</span>
        <span><span class="muted">"{words.span(from)} to"</span> " {words.span(to)}"</span>
      }
    }
  </li>
}
