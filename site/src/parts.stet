// Small views that several screens draw.
import locale
import ../../src/planning { Plan }
import ./wording { day_name }

// A calendar's leaf, and beside it when and where to meet.
pub view PlanHeading(label: Str, plan: Plan) {
  <div class="plan">
    <div class="leaf" aria-hidden="true">
      <span>{locale.date(plan.day, :short_month)}</span>
      <b>"{plan.day.day}"</b>
    </div>
    <div>
      <p class="eyebrow">{label}</p>
      <h2>{day_name(plan.day)}</h2>
      <p class="muted">{plan.meeting_point}</p>
    </div>
  </div>
}
