// The goose on the masthead and the cover.
import markup
import ./inks

// A goose that faces left, standing at the given point.
pub fn draw(x: Int, y: Int, tilt: Int) -> Html {
  """
    <g transform="translate({x} {y})" stroke="{inks.black}" stroke-width="3.5" stroke-linejoin="round" stroke-linecap="round">
    <path d="M-6 -24v22h-14M12 -24v22h-14" fill="none"/>
    <g transform="rotate({tilt} 0 -30)">
    <path d="M-52 -127l-21 9l22 5z" fill="#e8a33d"/>
    <path d="M-52 -127c5 -14 28 -12 29 6c1 16 -10 30 -6 43c22 -10 52 0 72 -4l20 -11c0 42 -26 72 -66 72c-32 0 -48 -20 -46 -44c1 -20 13 -36 10 -47l-12 -1z" fill="{inks.white}"/>
    <path d="M-16 -56c10 20 42 18 56 -10" fill="none"/><circle cx="-41" cy="-123" r="1.5"/>
    </g></g>

    """
}
