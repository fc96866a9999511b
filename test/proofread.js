// Runs in a browser, on a page of sheets. It measures their type in whatever font the browser found,
// and replaces the page with a line for each fault. Lengths are in a sheet's own units. The page
// sets `narrowest` and `widest`, which say how far a row may be from its font's own width.
const margins = { left: 130, right: 1970, top: 50, bottom: 2740 };

// A slanted letter leans out of its place a little, and a browser rounds what it measures.
const slack = 4;

const pen = document.createElement("canvas").getContext("2d");

function place(shape) {
  const toSheet = shape.ownerSVGElement.getScreenCTM().inverse();
  const box = shape.getBoundingClientRect();
  const from = new DOMPoint(box.left, box.top).matrixTransform(toSheet);
  const to = new DOMPoint(box.right, box.bottom).matrixTransform(toSheet);
  return { left: from.x, right: to.x, top: from.y, bottom: to.y };
}

// A row's box has blank space above and below, so its height is taken from its letters.
function read(row) {
  const baseline = row.y.baseVal[0].value;
  const first = row.getExtentOfChar(0), last = row.getExtentOfChar(row.getNumberOfChars() - 1);
  const found = { left: first.x, right: last.x + last.width, top: baseline, bottom: baseline, natural: 0 };
  for (const piece of row.childNodes) {
    const style = getComputedStyle(piece instanceof Element ? piece : row);
    pen.font = `${style.fontStyle} ${style.fontWeight} 1000px ${style.fontFamily}`;
    const ink = pen.measureText(piece.textContent), scale = parseFloat(style.fontSize) / 1000;
    found.natural += ink.width * scale;
    found.top = Math.min(found.top, baseline - ink.actualBoundingBoxAscent * scale);
    found.bottom = Math.max(found.bottom, baseline + ink.actualBoundingBoxDescent * scale);
  }

  return found;
}

const meets = (a, b) => a.left < b.right && b.left < a.right && a.top < b.bottom && b.top < a.bottom;

const holds = (outer, inner) =>
  outer.left - slack <= inner.left && inner.right <= outer.right + slack &&
  outer.top <= inner.top && inner.bottom <= outer.bottom;

function faultsOn(sheet) {
  const all = (kinds) => [...sheet.querySelectorAll(`:scope > :is(${kinds})`)];
  const boxes = all("rect, polygon, circle").map(place), drawings = all("g, path").map(place);
  const rows = [...sheet.querySelectorAll("text")], extents = rows.map(read);
  return extents.flatMap((row, at) => [
    !holds(margins, row) && "runs into a margin",
    boxes.some((box) => meets(box, row) && !holds(box, row)) && "crosses the edge of a box",
    drawings.some((drawing) => meets(drawing, row)) && "runs into a drawing",
    extents.slice(0, at).some((other) => meets(other, row)) && "runs into other type",
    row.right - row.left < row.natural * narrowest - slack && "is squeezed",
    row.right - row.left > row.natural * widest + slack && "is stretched",
  ].filter(Boolean).map((fault) => `"${rows[at].textContent}" ${fault}`));
}

const sheets = [...document.querySelectorAll("svg")];
const report = sheets.flatMap((sheet, at) => faultsOn(sheet).map((fault) => `sheet ${at + 1}: ${fault}`));
document.documentElement.textContent = `\n${[...report, `${sheets.length} sheets were read`].join("\n")}\n`;
