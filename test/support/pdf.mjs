// Reads the text of a PDF that Chromium has printed. It knows nothing of other PDFs.
import { inflateSync } from "node:zlib";

// Each page is its runs of text, from the top down and with no spaces. `height` is how far a run's
// baseline is above the page's foot, and `size` is its font's, both in points.
export function pagesOf(pdf) {
  const objects = new Map();
  const pattern = /(\d+) 0 obj\n(.*?)(?: stream\n(.*?)\nendstream)?\nendobj/gs;
  for (const [, id, head, stream] of pdf.toString("latin1").matchAll(pattern)) {
    objects.set(id, { head, text: () => inflateSync(Buffer.from(stream, "latin1")).toString("latin1") });
  }

  const linked = (object, name) => objects.get(object.head.match(`/${name} (\\d+) 0 R`)[1]);
  return [...objects.values()].filter(it => /\/Type \/Page\b/.test(it.head)).map(page => runsOf(
    linked(page, "Contents").text(),
    font => lettersOf(linked(linked(page, font), "ToUnicode").text()),
  ));
}

// What each glyph of a font stands for.
function lettersOf(table) {
  const letters = new Map(), number = hex => parseInt(hex, 16);
  const rows = table.slice(table.indexOf("endcodespacerange"));
  for (const [, first, last, codes] of rows.matchAll(/^<(\w+)>(?: <(\w+)>)? <(\w+)>$/gm)) {
    for (let glyph = number(first); glyph <= number(last ?? first); glyph++) {
      const units = codes.match(/.{4}/g).map(code => number(code) + glyph - number(first));
      letters.set(glyph, String.fromCharCode(...units));
    }
  }

  return letters;
}

function runsOf(content, lettersOfFont) {
  const runs = [], outer = [];
  let place = { scale: 1, shift: 0 }, letters, size;
  for (const command of content.split("\n")) {
    const words = command.split(" "), [, , , scale, , shift] = words.map(Number);
    if (command === "q") outer.push(place);
    if (command === "Q") place = outer.pop();
    if (command.endsWith(" cm")) {
      place = { scale: place.scale * scale, shift: place.shift + place.scale * shift };
    } else if (command.endsWith(" Tf")) {
      letters = lettersOfFont(words[0].slice(1));
      size = Math.abs(place.scale) * words[1];
    } else if (command.endsWith(" Tm")) {
      runs.push({ text: "", height: place.shift + place.scale * shift, size });
    } else if (command.endsWith(" Tj")) {
      const glyphs = command.match(/<(\w+)>/)[1].match(/.{4}/g);
      runs.at(-1).text += glyphs.map(glyph => letters.get(parseInt(glyph, 16))).join("").replace(/\s/g, "");
    }
  }

  return runs.sort((one, other) => other.height - one.height);
}
