pub view Help() {
  <dl>
    <dt>"Lead the vines into the sun"</dt>
    <dd>
      "The houses across the street shade the lower wall. Only a flower that's above their shadow ripens a seed, and you have ten days."
    </dd>
    <dt>"Put a support where a tip will touch it"</dt>
    <dd>
      "Drag on the wall, or click at each end. You get three a day. A dotted ring shows where a tip circles, and a fainter one where it's heading. A vine follows what it catches to the end, and then searches again."
    </dd>
    <dt>"Green is a promise, and orange a forecast"</dt>
    <dd>
      "If a tip's ring turns solid green as you place a support, the tip takes hold within a day, unless you cut something. If a fainter ring turns dashed orange, the tip has yet to grow that far, and may miss."
    </dd>
    <dt>"Match the habit"</dt>
    <dd>
      "Twiners wind up poles, and need a slope of 30° or more. Tendrils take strings, even level ones. With grip 4 either can use a cane, and with grip 7 the other's support too."
    </dd>
    <dt>"Refit what's the wrong material"</dt>
    <dd>
      "Choose Pole, Cane or String, then Refit, and click a support to change it. It keeps its ends, and uses one of today's three unless it was today's already. Over 80 cm, it can only be a cane. A vine that's on it climbs on, so a refit is refused if that vine couldn't keep hold, if its stem would sag, or if a green ring's tip would miss."
    </dd>
    <dt>"Water them"</dt>
    <dd>"Click a pot to fill it for three days. A dry vine waits, and doesn't die."</dd>
    <dt>"See who comes back"</dt>
    <dd>
      "The vines with the most seeds fill next year's pots, and pass on their reach and grip with small changes. A long reach crosses gaps but flowers less often. A strong grip holds more, but climbs more slowly."
    </dd>
    <dt>"Plan the sowing"</dt>
    <dd>
      "The harvest shows what each pot will get, and you can swap any two. “Nothing to grip” marks a seed that has no support it can use within reach of its pot. You may still sow it, and build for it next year. Nothing is final until you sow, and “Start the plan again” puts back the pots and the tin."
    </dd>
    <dt>"Keep seed in the tin"</dt>
    <dd>
      "A vine that set more seeds than it won pots offers one spare, which is lost unless you keep it. The tin holds four, and each is good for the three years after its harvest. Up to two pots of a sowing can come from the tin, and the seeds that they displace are lost when you sow. During a season you can look in the tin, but not change it."
    </dd>
  </dl>
}
