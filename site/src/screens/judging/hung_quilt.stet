import ../../art/patchwork { Patchwork }
import ../../art/rosette { Rosette }
import ../../desk
import ../../rules/entries { Entry }
import ../../rules/ribbons { Ribbon }

// A quilt on its rod, with its tag below it. It's made of spans so that it can go in a button.
pub view HungQuilt(entry: Entry, ribbon: Ribbon? = none) {
  <span class="hung">
    <span class="rod"></span>
    <Patchwork look={entry.look}/>
    if ribbon is some(pinned) { <span class="pinned"><Rosette ribbon={pinned}/></span> }
    <span class="eyebrow tag">"No. {entry.number}"</span>
    <span class="title">{entry.title}</span>
    <span class="conditions">{desk.schedule.condition_names(entry.conditions).join(" · ")}</span>
  </span>
}
