#!/usr/bin/env node
// Answers the Screenshots port of site/src/photos.tests, since a test can't read a file itself.
import { readFileSync } from "node:fs";
import { createInterface } from "node:readline";
import { inflateSync } from "node:zlib";

// A PNG stores each byte as its difference from a guess, and each row names its way of guessing.
const guesses = [
  () => 0,
  (left) => left,
  (_, above) => above,
  (left, above) => (left + above) >> 1,
  (left, above, corner) => {
    const miss = (byte) => Math.abs(left + above - corner - byte);
    return [above, corner].reduce((best, byte) => (miss(byte) < miss(best) ? byte : best), left);
  },
];

function decode(png) {
  const [width, height] = [png.readUInt32BE(16), png.readUInt32BE(20)];
  const channels = { 2: 3, 6: 4 }[png[25]];
  if (png[24] !== 8 || !channels || png[28] !== 0) throw Error("that isn't a plain RGB picture");

  const parts = [];
  for (let at = 8; at < png.length; at += png.readUInt32BE(at) + 12) {
    const body = png.subarray(at + 8, at + 8 + png.readUInt32BE(at));
    if (png.toString("ascii", at + 4, at + 8) === "IDAT") parts.push(body);
  }

  const bytes = inflateSync(Buffer.concat(parts));
  const rows = [];
  for (let y = 0, size = width * channels + 1; y < height; y++) {
    const [guess, row] = [guesses[bytes[y * size]], bytes.subarray(y * size + 1, (y + 1) * size)];
    const above = rows[y - 1] ?? [];
    for (let i = 0; i < row.length; i++) {
      row[i] += guess(row[i - channels] ?? 0, above[i] ?? 0, above[i - channels] ?? 0);
    }
    rows.push(row);
  }

  return ({ x, y }) => {
    if (x < 0 || x >= width || y < 0 || y >= height) throw Error(`${x}, ${y} is off the screen`);
    const [r, g, b] = rows[y].subarray(x * channels);
    return { r, g, b };
  };
}

let latest = { png: Buffer.alloc(0) };

function colorsAt(name, pixels) {
  const png = readFileSync(`tmp/screenshots/${name}.png`);
  if (!png.equals(latest.png)) latest = { png, colorAt: decode(png) };
  return pixels.map(latest.colorAt);
}

for await (const line of createInterface({ input: process.stdin })) {
  const { op, args } = JSON.parse(line);
  try {
    console.log(JSON.stringify({ ok: op ? colorsAt(...args) : null }));
  } catch (error) {
    console.log(JSON.stringify({ stop: error.message }));
  }
}
