import icons { Icon }
import widgets/toasts
import ./controls { Controls }
import ./journey { Journey }
import ./speed_chart { SpeedChart }
import ./speed_table { SpeedTable }
import ./toolbar { Toolbar }
import ./verdict { Verdict }

view Page() {
  <div class="page">
    <header>
      <hgroup>
        <h1><Icon name={icons.zap}/>"Fastest Electric Cruising Speed"</h1>
        <p>"Find where driving faster starts to lose more time at chargers than it gains."</p>
      </hgroup>
      <Toolbar/>
    </header>
    <main>
      <div class="answer"><Verdict/><SpeedChart/></div>
      <Controls/>
      <div class="details"><Journey/><SpeedTable/></div>
    </main>
    <toasts.ToastList/>
  </div>
}
