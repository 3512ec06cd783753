import widgets/toasts
import widgets/tooltips
import ./aquarium { Aquarium }
import ./controls { Controls }
import ./game
import ./rules/clock
import ./spots { Spots }
import ./tray { Tray }

view Page() {
  <div class="game dark">
    <header class="masthead">
      <h1>"The Crab’s Living Wardrobe"</h1>
      <p class="date">{clock.date_text(game.world.now)}</p>
    </header>
    <main>
      <div class="stage">
        <Aquarium/>
        <Spots/>
        <Tray/>
      </div>
      <div class="sidebar">
        <Controls/>
      </div>
    </main>
    <toasts.ToastList/>
    <tooltips.Tooltips/>
  </div>
}
