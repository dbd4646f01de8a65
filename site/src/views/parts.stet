// Small pieces that several steps share.
import ../face

pub view Swatch(class_at: Size) {
  <span class="swatch" style.--hue={face.class_hue(class_at)}></span>
}
