import widgets/toasts
import widgets/tooltips
import ./album/album { AlbumButton }
import ./aquarium { Aquarium }
import ./controls { Controls }
import ./outfit { Outfit }
import ./spots { Spots }
import ./time_bar { TimeBar }
import ./tray { Tray }

view Page() {
  <div class="game dark">
    <header class="masthead">
      <h1>"The Crab’s Living Wardrobe"</h1>
      <TimeBar/>
      <AlbumButton/>
    </header>
    <main>
      <div class="stage">
        <Aquarium/>
        <Spots/>
        <Tray/>
      </div>
      <div class="sidebar">
        <Controls/>
        <Outfit/>
      </div>
    </main>
    <toasts.ToastList/>
    <tooltips.Tooltips/>
  </div>
}
