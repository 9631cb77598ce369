import ../rules/near_names { Entrant, NearGroup }

pub view NearWarning(groups: [NearGroup]) {
  if groups.is_empty() { return }

  <div class="alert warning near-names screen-only" role="status">
    <p>
      "These names are nearly the same, but each has its own award limit. If they're one maker, spell them alike."
    </p>
    <ul aria-label="Near names" tabindex="0">
      for group in groups { <li>{group.entrants.map(with_numbers).join(" · ")}</li> }
    </ul>
  </div>
}

fn with_numbers(entrant: Entrant) -> Text {
  numbers = entrant.numbers.map(number => "{number}").join(", ")
  "{entrant.maker.name} ({if entrant.numbers.size == 1 { "No." } else { "Nos." }} {numbers})"
}
