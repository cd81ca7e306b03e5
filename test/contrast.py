#!/usr/bin/env python3
"""Looks at the built page's pixels in a dark and a light high-contrast theme.

A page test can't force colors, so this drives Chromium.
"""
import collections, json
import chromium

SALTS = {"copper": (0x15, 0x60, 0xf0), "nickel": (0x12, 0xa0, 0x4c), "iron": (0xc2, 0x40, 0x0e),
         "cobalt": (0x8a, 0x2f, 0xd0), "calcium": (0xb8, 0xb4, 0xb0)}

# Drawing in software is slow, so the picture is blank and tiny. A pixel is two of the world's units.
SHRINK = """
    Object.assign(document.querySelector('canvas').style, {width: '56px', height: '56px'})
    Object.assign(GPURenderPassEncoder.prototype, {draw() {}, drawIndexed() {}})
"""
SKIN, AIR = (319, 46), (328, 3)

TOOLS = """
    async function look(png) {
        const picture = await createImageBitmap(new Blob([Uint8Array.from(atob(png), c => c.charCodeAt(0))]))
        window.pen = new OffscreenCanvas(picture.width, picture.height).getContext('2d')
        pen.drawImage(picture, 0, 0)
    }
    function pixels(box) {
        const bytes = pen.getImageData(box.x, box.y, box.width, box.height).data
        return Array.from({length: bytes.length / 4}, (_, n) => [...bytes.slice(n * 4, n * 4 + 3)])
    }
    function all(selector) { return [...document.querySelectorAll(selector)] }
    function box(thing) { return thing.getBoundingClientRect() }
    function words(node) {
        const range = new Range()
        range.selectNode(node)
        const {x, y, width, height} = range.getClientRects()[0]
        return {x, y: y + 2, width, height: height - 4}
    }
    function is_in_view(node) {
        const element = node.parentElement
        if (!element.checkVisibility() || element.closest(':disabled, .sr-only')) return false
        const {y, height} = words(node), frame = box(element.closest('dialog, main'))
        return height > 0 && frame.top < y && y + height < frame.bottom
    }
    function label(control) { return [...control.childNodes].find(node => node.data?.trim()) }
"""


def ask(tab, script):
    return json.loads(tab.evaluate(f"JSON.stringify({script})"))


def look(tab):
    tab.settle()
    tab.evaluate("Promise.allSettled(document.getAnimations().map(animation => animation.finished))")
    tab.evaluate(f"look('{tab.call('Page.captureScreenshot')['data']}')")


def contrast(one, other):
    """WCAG's ratio, which should be 4.5 for words and 3 for a mark."""
    def light(color):
        red, green, blue = [(c / 255 / 12.92 if c <= 10 else ((c / 255 + 0.055) / 1.055) ** 2.4) for c in color]
        return 0.2126 * red + 0.7152 * green + 0.0722 * blue + 0.05
    return max(light(one), light(other)) / min(light(one), light(other))


def ground(pixels):
    return collections.Counter(map(tuple, pixels)).most_common(1)[0][0]


def expect_readable(name, pixels):
    assert max(contrast(ground(pixels), ink) for ink in set(map(tuple, pixels))) >= 4.5, f"{name} can't be read"


def expect_marked(tab, selector, chosen):
    """Just the chosen controls stand out from the page, and all of them can be read."""
    page = ground(ask(tab, "pixels({...box(all('aside, dialog').at(-1)).toJSON(), height: 8})"))
    controls = ask(tab, f"all('{selector}').map(c => [c.innerText, pixels(box(c)), pixels(words(label(c)))])")
    marked = [name for name, whole, _ in controls if contrast(ground(whole), page) >= 3]
    assert marked == chosen, f"{marked} are marked, and not {chosen}"
    for name, _, words in controls:
        expect_readable(name, words)


def expect_salts(tab):
    for salt, color in SALTS.items():
        pixels = ask(tab, f"pixels(box(all('.{salt}')[0]))")
        assert pixels.count(list(color)) > 50, f"{salt} has lost its color"


def expect_bars(tab):
    bars = ask(tab, """all('.bar').map(bar => [
        parseFloat(bar.firstChild.style.width), pixels({...box(bar).toJSON(), y: box(bar).y + 2, height: 1})])""")
    assert len(bars) == 8
    for percent, row in bars:
        filled = sum(contrast(pixel, row[-5]) >= 3 for pixel in row)
        assert abs(filled - percent / 100 * len(row)) <= 2, f"a bar of {percent}% shows {filled} of {len(row)}"


PANEL, SOLUTIONS = "[aria-pressed], .sizes label", ".new-jar label"


def check_choices(tab):
    for label in ["Large", "Pinch", "Pause"]:
        tab.press(label)
    tab.move("mouse", SKIN)
    look(tab)
    expect_marked(tab, PANEL, ["Large", "Pinch", "Pause"])
    expect_salts(tab)
    expect_bars(tab)

    tab.press("New jar")
    tab.press("Weak")
    tab.evaluate("all('dialog button')[0].focus()")
    look(tab)
    expect_marked(tab, SOLUTIONS, ["Weak"])
    tab.press("Cancel")


def check_every_choice(tab):
    """Whichever control is chosen, the page marks what it says is on, with the focus and the pointer too."""
    def choose_each(scope):
        selector = f"{scope} [aria-pressed], {scope} label:has([type=radio])"
        tab.call("Input.dispatchKeyEvent", type="rawKeyDown", key="ArrowUp")  # The focus shows after a key.
        for nth in range(ask(tab, f"all('{selector}').length")):
            tab.evaluate(f"window.it = all('{selector}')[{nth}]; it.click(); (it.control ?? it).focus()")
            tab.move("mouse", ask(tab, "[box(it).x + 9, box(it).y + 9]"))
            look(tab)
            expect_marked(tab, selector, ask(tab, f"""all('{selector}')
                .filter(c => c.ariaPressed == 'true' || c.control?.checked).map(c => c.innerText)"""))
            if scope == "aside":
                expect_salts(tab)

    # A salt's tooltip would lie over the sizes.
    tab.evaluate("all('[data-tip]').forEach(salt => delete salt.dataset.tip)")
    choose_each("aside")
    tab.press("New jar")
    choose_each("dialog")
    tab.press("Cancel")


def check_every_word(tab):
    """All the words in view can be read, in the panel, in a notice and in each dialog."""
    def read(scope):
        look(tab)
        texts = ask(tab, f"""all('{scope}').flatMap(element => [...element.childNodes])
            .filter(node => /\\w/.test(node.data ?? '') && is_in_view(node))
            .map(node => [node.data, pixels(words(node))])""")
        assert texts, f"there are no words in {scope}"
        for text, pixels in texts:
            expect_readable(text, pixels)

    for tool in ["Copper", "Stir"]:
        tab.press(tool)
        tab.tap("mouse", AIR)
    read(".toast *")
    tab.move("mouse", SKIN)
    read("aside *, .corner *")
    for dialog, closer in [("New jar", "Cancel"), ("Results", "Close"), ("Explain", "Close")]:
        tab.press(dialog)
        read("dialog *")
        if dialog == "Results":
            expect_marked(tab, "dialog [aria-current]", ["1"])
        tab.press(closer)


def check(tab):
    tab.resize(1000, 700, 1)
    for scheme in ["dark", "light"]:
        tab.call("Emulation.setEmulatedMedia", features=[
            {"name": "forced-colors", "value": "active"}, {"name": "prefers-color-scheme", "value": scheme}])
        tab.open_jar()
        tab.evaluate(SHRINK)
        tab.evaluate(TOOLS)
        check_choices(tab)
        check_every_word(tab)
        check_every_choice(tab)


chromium.run(check)
