// Each party's records, in a column above its line in the diagram.
import icons { Icon }
import ../rules/messages { Party }
import ../rules/run { Run }
import ../words/records { column_of }
import ./chip { Chip }

pub view Columns(run: Run, position: Int, edit viewpoint: Party?) {
  // Records are never removed, so leaving room for the last step's keeps the diagram still.
  live most_records = Party.all.map(party => column_of(run.end(), party).records.size).max() else 0

  <div
    class="parties"
    class.refunds={not run.end().bank.refunded.is_empty()}
    style.--records={@most_records}
  >
    for party in Party.all key party {
      <PartyColumn party={party} run={run} position={position} viewpoint={edit @viewpoint}/>
    }
  </div>
}

view PartyColumn(party: Party, run: Run, position: Int, edit viewpoint: Party?) {
  live column = column_of(run.at(position), party)
  live earlier = column_of(run.at(max(position - 1, 0)), party)
  live is_chosen = @viewpoint == party
  live invitation = "See only what the {party.name} sees"

  <section
    class="party {party.name}"
    class.unseen={@viewpoint is not none and not @is_chosen}
    aria-label="{party.title}’s records"
  >
    <header>
      <h2>
        match party {
          :shop => <Icon name={icons.store}/>
          :gateway => <Icon name={icons.arrow_left_right}/>
          :bank => <Icon name={icons.landmark}/>
        }
        {party.title}
      </h2>
      <button
        class="ghost icon small"
        aria-label={@invitation}
        data-tip={@invitation}
        aria-pressed={@is_chosen}
        on.click={@viewpoint = if @is_chosen { none } else { party }}
      >
        <Icon name={icons.eye}/>
      </button>
      <p class="summary" data-tone={@column.summary.tone}>{@column.summary.text}</p>
    </header>
    <ul>
      for record in @column.records key record.name {
        <li class="record" class.fresh={not @earlier.records.has(record)}>
          <code>{record.name}</code>
          " "
          <span class="detail">{record.detail}</span>
          " "
          <Chip badge={record.badge}/>
        </li>
      }
      if @column.records.is_empty() { <li class="nothing">"Nothing on record"</li> }
    </ul>
  </section>
}
