#!/usr/bin/env python3
# Has Chromium measure titles, the line beneath them, carriages and countries, in names made of
# every character that Liberation Serif has. Each must fit its place.
import json, os, random, shutil, subprocess, sys, unicodedata

FONT = "Liberation Serif"

# A selector for each kind of text, and how wide its place is.
PLACES = {"text[y='102']": 1200, "text[y='135']": 1200, "text[x='88'][font-size]": 184,
          "text[x='426'][font-size]": 150}


def output(*command, input=None):
    return subprocess.run(command, input=input, capture_output=True, encoding="utf-8", check=True,
                          timeout=300).stdout


def font_characters():
    spans = output("fc-list", "--format=%{charset}\n", f"{FONT}:style=Bold").partition("\n")[0]
    ends = [[int(code, 16) for code in span.split("-")] for span in spans.split()]
    return [chr(code) for span in ends for code in range(span[0], span[-1] + 1)]


characters = font_characters() if shutil.which("chromium") and shutil.which("fc-list") else []
if not characters:
    with open(os.environ["SKIP_FILE"], "w") as reason:
        reason.write(f"this needs Chromium and {FONT}")
    sys.exit()

# A name can't hold a quote or a control character, or be all spaces.
letters = [c for c in characters if c != '"' and unicodedata.category(c) not in ("Cc", "Zs")]
chance = random.Random(1)
names = [letter * count for letter in letters for count in (14, 30, 200)]
names += [pair * 40 for pair in ("f’", "r’", "Γΐ", "ΎΪ", "ДЭ", "ща")]  # Kerning spreads these.
for _ in range(500):
    few = chance.sample(letters, 3)
    names.append(few[0] + "".join(chance.choices(few + [" "], k=chance.randrange(120))))

pictures = [
    output(os.environ["PROGRAM"], input=f'train "{name}"\nfrom scale 0\nengine "{name}"\nvia "{name}"')
    for name in names
]

with open("names.html", "w", encoding="utf-8") as page:
    page.write(f"""<meta charset=utf-8>
<style>svg {{ width: 1296px }} text {{ font-family: '{FONT}' }}</style>
{"".join(pictures)}
<script>
  const widths = {json.dumps(list(PLACES))}.map(place =>
    [...document.querySelectorAll(place)].map(text => text.getBBox().width))
  document.body.textContent = JSON.stringify(widths)
</script>""")

shown = output("chromium", "--headless", "--no-sandbox", "--user-data-dir=profile", "--dump-dom",
               f"file://{os.path.abspath('names.html')}")
measured = json.loads(shown.partition("<body>")[2].partition("</body>")[0])
overruns = []
for (place, room), widths in zip(PLACES.items(), measured, strict=True):
    for name, width in zip(names, widths, strict=True):
        has_vanished = width == 0 and name.strip("\xad") != ""  # A soft hyphen is never shown.
        if width > room or has_vanished:
            overruns.append((width / room, f"{len(name)} of {name[:4]!r} take {width:.1f} of {room}"))

if overruns:
    worst = [message for _, message in sorted(overruns, reverse=True)[:5]]
    sys.exit("\n".join([f"{len(overruns)} of {4 * len(names)} texts don't fit:"] + worst))
