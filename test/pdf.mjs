// Reads the text on each sheet of a PDF. It knows only the forms that Chromium writes.
import { inflateSync } from "node:zlib";

// Returns a string for each sheet. They have no spaces, since a PDF has none where a line wraps.
export function sheetsOf(pdf) {
  const found = pdf.toString("latin1").matchAll(/(\d+) 0 obj\n(.*?)\nendobj/gs);
  const objects = new Map([...found].map(([, id, body]) => [id, body]));
  const follow = (object, key) => objects.get(object.match(`/${key} (\\d+) 0 R`)[1]);

  function pagesUnder(node) {
    const kids = node.match(/\/Kids \[(.*?)\]/s)?.[1].matchAll(/(\d+) 0 R/g);
    return kids ? [...kids].flatMap(([, id]) => pagesUnder(objects.get(id))) : [node];
  }

  function textOn(page) {
    const drawing = inflate(follow(page, "Contents"));
    let text = "";
    let decode;
    for (const [, font, glyphs] of drawing.matchAll(/\/(F\d+) [\d.]+ Tf|<(\w+)> Tj/g)) {
      if (font) decode = decoder(inflate(follow(follow(page, font), "ToUnicode")));
      else text += decode(glyphs);
    }
    return text.normalize("NFKC").replace(/\s/g, "");
  }

  const catalog = [...objects.values()].find((object) => object.includes("/Type /Catalog"));
  return pagesUnder(follow(catalog, "Pages")).map(textOn);
}

function inflate(object) {
  const packed = object.match(/stream\n(.*)\nendstream/s)[1];
  return inflateSync(Buffer.from(packed, "latin1")).toString("latin1");
}

// A font's table has rows of "<glyph> <letters>", and of "<first glyph> <last glyph> <first letter>".
function decoder(table) {
  const [head, body] = table.split("endcodespacerange");
  const digits = head.match(/<(\w+)>/)[1].length;
  const numbers = (hex, width) => hex.match(RegExp(`.{${width}}`, "g")).map((n) => parseInt(n, 16));
  const letters = new Map();
  for (const [, from, to = from, target] of body.matchAll(/^<(\w+)> (?:<(\w+)> )?<(\w+)>$/gm)) {
    const [first, last] = numbers(from + to, digits);
    for (let glyph = first; glyph <= last; glyph++) {
      letters.set(glyph, String.fromCharCode(...numbers(target, 4).map((n) => n + glyph - first)));
    }
  }
  return (glyphs) => numbers(glyphs, digits).map((glyph) => letters.get(glyph)).join("");
}
