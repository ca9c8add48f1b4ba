// The first screen has the user's lunches, and the next round to sign up for.
import icons { Icon }
import ../../src/account
import ../../src/colleagues { Colleague }
import ../../src/lunches { MyLunch }
import ../../src/office_map
import ../../src/sign_ups
import ./layout { Shell }
import ./lunch_cards { LunchCard, PastLunches, has_met }
import ./next_round_card { NextRoundCard }
import ./reach_card { ReachCard }
import ./wording { first_name }

view HomeScreen() at "/" in Shell {
  live me = await Server.account.me()
  live next = await Server.sign_ups.next_round()
  live everyone = await Server.colleagues.list()
  live mine = await Server.lunches.mine()
  live office = await Server.office_map.whole()

  // The latest lunch gets a card, and so does any that isn't settled.
  live current = @mine.filter(lunch => lunch == @mine.first() or not is_settled(lunch))
  live earlier = @mine.filter(lunch => not @current.has(lunch))

  <header>
    <hgroup>
      <h1>"Hello, {first_name(@me.profile.name)}"</h1>
      <p>"Have lunch with someone from the far side of the office."</p>
    </hgroup>
  </header>
  <div class="columns panels">
    <div class="stack wide">
      for lunch in @current { <LunchCard lunch={lunch}/> }
      if @next is some(round) {
        <NextRoundCard round={round} key={round.notice.id}/>
      } else {
        <p class="empty">"The next round isn't open yet. You'll be able to sign up here."</p>
      }
      if not @earlier.is_empty() { <PastLunches lunches={@earlier}/> }
    </div>
    <div class="stack">
      <Checklist has_team={not @me.profile.team.is_blank()} everyone={@everyone}/>
      <ReachCard office={@office}/>
    </div>
  </div>
}

fn is_settled(lunch: MyLunch) -> Bool {
  lunch.partners.all(it => it.my_answer is not none) and (lunch.is_over or has_met(lunch))
}

view Checklist(has_team: Bool, everyone: List<Colleague>) {
  live ticked = everyone.count(it => it.is_ticked)
  live asking = everyone.count(it => it.has_ticked_me and not it.is_ticked)

  <div class="card stack">
    <h2>"For a better match"</h2>
    <ul class="checklist">
      <Step is_done={has_team}>
        <a href="/account">"Say which team you're in"</a>
        <small>"It helps people to find you."</small>
      </Step>
      <Step is_done={@ticked > 0}>
        <a href="/colleagues">"Tick the people you know"</a>
        <small>"You've ticked {@ticked} of {everyone.size}."</small>
      </Step>
      if @asking > 0 {
        <Step is_done={false}>
          <a href="/colleagues">"See who has ticked you"</a>
          <small>"{@asking.with_noun("colleague says", "colleagues say")} they know you."</small>
        </Step>
      }
    </ul>
  </div>
}

view Step(is_done: Bool, children: view()) {
  <li class.done={is_done}>
    <Icon name={if is_done { icons.circle_check } else { icons.circle }}/>
    <div>children()</div>
  </li>
}
