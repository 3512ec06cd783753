// A photo with a white border, and a few words under it.
import ../photo { Photo }
import ../rules/look { Look }
import ../rules/piece { PieceId }

pub view Polaroid(look: Look, caption: Str, ringed: List<PieceId> = []) {
  <div class="polaroid">
    <Photo look={look} ringed={ringed}/>
    <p>"{caption}: “{look.title()}”"</p>
  </div>
}
