import widgets/dialog
import widgets/toasts
import widgets/tooltips
import ./album/album { AlbumButton }
import ./aquarium { Aquarium }
import ./controls { Controls }
import ./help { HelpButton }
import ./outfit { Outfit }
import ./spots { Spots }
import ./time_bar { TimeBar }
import ./tray { Tray }

view Page() {
  <div class="game dark">
    <header class="masthead">
      <h1>"The Crab’s Living Wardrobe"</h1>
      <TimeBar/>
      <div class="row"><AlbumButton/><HelpButton/></div>
    </header>
    <main>
      <div class="stage">
        <Aquarium/>
        <Spots/>
        <Tray/>
      </div>
      <div class="sidebar">
        <Controls/>
        <Outfit/>
      </div>
    </main>
    <dialog.ConfirmDialog/>
    <toasts.ToastList/>
    <tooltips.Tooltips/>
  </div>
}
