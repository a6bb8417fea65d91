// The date, and this summer's figures so far.
import ../life/calendar
import ./session

pub view Heading() {
  live season = calendar.season_at(session.world.tick)
  live percent = session.world.tick * 100 / calendar.year

  <header class="panel heading">
    <h1>"The Side Door"</h1>
    <p class="date">"Year {session.world.year}, {@season.name}"</p>
    <div class="year" aria-hidden="true"><span style.left="{@percent}%"></span></div>
  </header>
}

// One part of a split bar. `kind` is its class, which gives it its color.
data Share { key kind: Literal, label: Text, amount: Int }

pub view Figures() {
  live summer = session.world.this_summer()

  <section class="panel figures" aria-label="This summer">
    <Split
      title="Plants"
      shares={[
        Share { kind: "shallow", label: "shallow", amount: @summer.shallow },
        Share { kind: "middling", label: "middling", amount: @summer.middling },
        Share { kind: "deep", label: "deep", amount: @summer.deep },
      ]}
    />
    <Split
      title="Bees"
      shares={[
        Share { kind: "short", label: "short-tongued", amount: @summer.short_bees },
        Share { kind: "long", label: "long", amount: @summer.long_bees },
      ]}
    />
    <Split
      title="Nectar"
      shares={[
        Share { kind: "sipped", label: "by the front", amount: @summer.sipped },
        Share { kind: "stolen", label: "by the side", amount: @summer.stolen },
      ]}
    />
    <Split
      title="Holes"
      shares={[
        Share { kind: "left", label: "on the left", amount: @summer.left_holes },
        Share { kind: "right", label: "on the right", amount: @summer.right_holes },
      ]}
    />
  </section>
}

view Split(title: Str, shares: [Share]) {
  live total = max(shares.sum(share => share.amount), 1)

  <div class="figure">
    <h2>{title}</h2>
    <div class="amounts">
      for share in shares {
        <div class={share.kind}><b>"{share.amount}"</b><span>" {share.label}"</span></div>
      }
    </div>
    <div class="bar" aria-hidden="true">
      for share in shares {
        <div class={share.kind} style.width="{F64(share.amount) * 100.0 / F64(@total)}%"></div>
      }
    </div>
  </div>
}
