import widgets/dialog
import widgets/toasts
import widgets/tooltips
import ./album/album { AlbumButton }
import ./aquarium { Aquarium }
import ./controls { Controls }
import ./game
import ./help { HelpButton }
import ./outfit { Outfit }
import ./rules/playthrough { Playthrough }
import ./saving
import ./spots { Spots }
import ./time_bar { TimeBar }
import ./tray { Tray }

// The game is replaced only when a save is loaded, or when the player has agreed to start over.
claim never uses Playthrough.new except [game.resume, game.follow_save, game.start_over]
claim never uses game.follow_save except [saving.follow_other_tab]
claim before game.start_over() { dialog.confirm returned true }

// A piece is released from the nursery only when the player has agreed to it.
claim before Playthrough.release(_, _) { dialog.confirm returned true }

// Only one function writes the save, so nothing gets around its care for other tabs. A save that
// can't be read may also be copied, or discarded when the player has agreed to it.
claim never uses Storage.set except [saving.save, saving.copy_old_save, saving.discard_old_save]
claim before saving.discard_old_save() { dialog.confirm returned true }

view Page() {
  <div class="game dark">
    <header class="masthead">
      <h1>"The Crab’s Living Wardrobe"</h1>
      <TimeBar/>
      <div class="row"><AlbumButton/><HelpButton/></div>
    </header>
    // A new crab gets new views, so that nothing of the last one's lingers.
    <main key={game.world.seed}>
      <div class="stage">
        <Aquarium/>
        <Spots/>
        <Tray/>
      </div>
      <div class="sidebar">
        <Controls/>
        <Outfit/>
      </div>
    </main>
    <dialog.ConfirmDialog/>
    <toasts.ToastList/>
    <tooltips.Tooltips/>
  </div>
}
