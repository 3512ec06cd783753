// A photo with a white border, and a few words under it.
import ../photo { Photo }
import ../rules/look { Look }
import ../rules/piece { PieceId }

pub view Polaroid(look: Look, caption: Str, featured: List<PieceId> = []) {
  <div class="polaroid">
    <Photo look={look} featured={featured}/>
    <p>"{caption}: “{look.title()}”"</p>
  </div>
}
