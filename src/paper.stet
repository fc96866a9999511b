// A blank sheet, and the lines that are ruled on it. Lengths are in tenths of a millimeter.
import markup
import ./inks

// The width of A4 and the height of US Letter, so that a sheet fits on either.
pub const width = 2100
pub const height = 2790
pub const left = 130
pub const right = width - left

pub fn rule(from: Int, to: Int, y: Int, thickness: Int = 2, color: Str = inks.black) -> Html {
  "<line x1='{from}' x2='{to}' y1='{y}' y2='{y}' stroke='{color}' stroke-width='{thickness}'/>\n"
}

pub fn box(x: Int, y: Int, across: Int, down: Int) -> Html {
  "<rect x='{x}' y='{y}' width='{across}' height='{down}' rx='14' fill='none' stroke='{inks.black}' stroke-width='2.5'/>\n"
}

// Without geometricPrecision, a screen rounds each letter to whole pixels, and narrowed words run
// together.
pub fn sheet(body: [Html]) -> Html {
  """
    <svg xmlns="http://www.w3.org/2000/svg" width="210mm" height="279mm" viewBox="0 0 {width} {height}" font-family="'Times New Roman', 'Liberation Serif', Times, 'DejaVu Serif', serif" text-rendering="geometricPrecision">
    <rect width="{width}" height="{height}" fill="{inks.white}"/>
    {body}</svg>

    """
}
