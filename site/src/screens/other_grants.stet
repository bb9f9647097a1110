// The cooperative's other funded projects, and all that each has been charged.
import icons { Icon }
import widgets/dialog
import ../address
import ../parts/grant_form { GrantForm }
import ../parts/records
import ../refusals
import ../rules/books { OtherGrant }
import ../store
import ../wording { euros, hours }

pub view OtherGrants() {
  var is_adding = false

  <header>
    <hgroup>
      <h1>"Other grants"</h1>
      <p>
        "What these have been charged comes first. Enter hours in a member's timesheet, and euros on a machine or an expense."
      </p>
    </hgroup>
    <button class="primary" on.click={@is_adding = true}>
      <Icon name={icons.plus}/>"Add a grant"
    </button>
  </header>
  if store.current.other_grants.is_empty() {
    <p class="empty">
      "No other grants yet. Add each one that shares members or machines with this project."
    </p>
  }
  <div class="grants">
    for grant in store.current.other_grants { <GrantCard grant={grant}/> }
  </div>
  if @is_adding { <GrantForm grant={none} on.close={@is_adding = false}/> }
}

view GrantCard(grant: OtherGrant) {
  var is_renaming = false
  live members = store.current.members.filter(member => member.hours_on(grant.id) > 0)
  live purchases = store.current.purchases.filter(purchase => purchase.charged_to(grant.id) > 0)
  live all_hours = @members.sum(member => member.hours_on(grant.id))
  live all_euros = @purchases.sum(purchase => purchase.charged_to(grant.id))

  action remove() {
    skip if running

    detail = "Its {hours(@all_hours)} and {euros(@all_euros)} go with it, and will no longer be kept out of this claim."
    asked_about = copy store.current
    is_agreed = await dialog.confirm(
      "Remove {grant.name}?",
      detail: detail,
      accept: "Remove",
      is_destructive: true,
    )
    if not is_agreed { return }

    // Another tab may have changed the books meanwhile, and the id may even be another record's.
    if store.current == asked_about {
      records.remove(grant.id, grant.name)
    } else {
      refusals.show(refusals.of_record(:gone))
    }
  }

  <article class="card stack" data-fate="other_grants">
    <header class="row">
      <hgroup>
        <h2>{grant.name}</h2>
        <p class="muted">"{hours(@all_hours)} and {euros(@all_euros)} charged"</p>
      </hgroup>
      <button
        class="ghost icon end"
        aria-label="Rename {grant.name}"
        on.click={@is_renaming = true}
      >
        <Icon name={icons.pencil}/>
      </button>
      <button class="ghost icon" aria-label="Remove {grant.name}" on.click={remove()}>
        <Icon name={icons.trash_2}/>
      </button>
    </header>
    <ul class="list">
      for member in @members key member.id {
        <li>
          <div><a href={address.of_record(:members, member.id)}>{member.person.name}</a></div>
          <span>{hours(member.hours_on(grant.id))}</span>
        </li>
      }
      for purchase in @purchases key purchase.id {
        <li>
          <div>
            <a href={address.of_line(purchase.item.category(), purchase.id)}>
              {purchase.item.name()}
            </a>
          </div>
          <span>{euros(purchase.charged_to(grant.id))}</span>
        </li>
      }
    </ul>
  </article>
  if @is_renaming {
    <GrantForm grant={grant} on.close={@is_renaming = false}/>
  }
}
