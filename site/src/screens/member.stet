// One member: their timesheet, and how it comes to a claim.
import icons { Icon }
import ../address
import ../checks
import ../parts/month_chart { MonthChart }
import ../parts/records { Breakdown, RecordHeader }
import ../parts/sheet_rows
import ../parts/timesheet { Timesheet }
import ../rules/members { Member }
import ../store
import ../wording { euros, hours }
import ./members as list { MemberForm }

pub view MemberScreen(member: Member) {
  var is_editing = false
  live working = store.working_for(member)
  live paid_hours = @working.paid_hours()
  live months = sheet_rows.months_to_show(member, store.period)

  <RecordHeader
    list={:members}
    id={member.id}
    name={member.person.name}
    detail={member.person.role}
    on.edit={@is_editing = true}
  >
    <a class="button" href={address.of_record(:statement, member.id)}>
      <Icon name={icons.signature}/>"Declaration"
    </a>
  </RecordHeader>
  <dl class="stats">
    <div>
      <dt>"Hourly cost"</dt>
      <dd>{euros(@working.hourly_cost)}</dd>
      <dd>
        "{euros(@working.cost_with_hours)} ÷ {wording.paid_hours(@paid_hours)} "
        if @paid_hours.are_from_contract {
          "= {euros(@working.hourly_cost)}"
        } else {
          "worked in the period"
        }
      </dd>
    </div>
    <div>
      <dt>"Hours claimed"</dt>
      <dd>{hours(@working.hours.claimable)}</dd>
      <dd>
        "At {euros(@working.rate)}"
        if @working.rate < @working.hourly_cost { ", the funder's ceiling" }
      </dd>
    </div>
    <div>
      <dt>"Claimed"</dt>
      <dd>{euros(store.drawn_up.line(member.id)?.outcome.claimed else 0)}</dd>
      <dd>"Of {euros(@working.outcome.entered)} entered"</dd>
    </div>
  </dl>
  if checks.hold_in(@working) is some(summary) { <p class="alert warning">"{summary}."</p> }
  <MonthChart months={@months}/>
  <Timesheet member={member} months={@months}/>
  if store.drawn_up.line(member.id) is some(line) {
    <Breakdown line={line} entered_as="Pay and contributions"/>
  }
  if @is_editing {
    <MemberForm id={member.id} person={member.person} on.close={@is_editing = false}/>
  }
}
