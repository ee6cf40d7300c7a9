import icons { Icon }
import widgets/toasts
import ./controls { Controls }
import ./journey { Journey }
import ./speed_chart { SpeedChart }
import ./speed_table { SpeedTable }
import ./state
import ./toolbar { Toolbar }
import ./verdict { Verdict }

view Page() {
  <div class="page">
    <header>
      <hgroup>
        <h1><Icon name={icons.zap}/>"Fastest Electric Cruising Speed"</h1>
        <p>"Find where driving faster starts to lose more time at chargers than it gains."</p>
      </hgroup>
      <Toolbar/>
    </header>
    <main>
      <div class="answer"><Verdict/><SpeedChart/></div>
      <Controls/>
      <div class="details"><Journey/><SpeedTable/><Assumptions/></div>
    </main>
    <toasts.ToastList/>
  </div>
}

view Assumptions() {
  <section class="assumptions">
    <header><h2>"How it's worked out"</h2></header>
    <ul>
      <li>
        "The road is flat and clear, and you hold one speed. "
        match state.trip.road {
          :even => "Chargers are evenly spaced, and all are free and working, so keep a reserve."
          :listed => "The chargers are just as you list them, which may change, so keep a reserve."
        }
      </li>
      <li>
        "Three fifths of the consumption that you enter is taken to be air drag, which grows with "
        "the square of your speed plus the headwind. Heating costs the same each hour."
      </li>
      <li>
        "The car charges along straight lines between your points, up to the charger's power. After "
        "the last point, it tapers to a fifth of that point's power when full."
      </li>
      <li>
        "At each speed from 50 km/h (30 mph) to your limit, every choice of chargers and of whole "
        "percents to charge to is weighed. The line jumps where a charger goes out of reach, and "
        "ripples where a stop needs one more percent."
      </li>
    </ul>
  </section>
}
