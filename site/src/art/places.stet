// The backdrops, each 400 by 280. People stand on the line y = 262. The sky and the walls go on up
// to y = -400, since the stage is as tall as the words beside it.
import ../rules/occasion { Place }
import ../story/trips { Trip }
import ./pen { Cord }

// The same places are painted in each trip's own colors.
data Climate { sky: Literal, far: Literal, land: Literal, wall: Literal, glow: Literal }

table climate_of(trip: Trip) -> Climate {
  :skarvoy    => Climate { sky: "#cfe4f2", far: "#9db4cf", land: "#f7fafc", wall: "#bcd3d6", glow: "#4fe0a0" }
  :santa_ilda => Climate { sky: "#ffe2a8", far: "#d9a66c", land: "#c9c36d", wall: "#f5d2a6", glow: "#8f6fc4" }
  :st_orran   => Climate { sky: "#d5dfe0", far: "#9a93b5", land: "#93b27a", wall: "#d3dab4", glow: "#5b86b8" }
}

pub view Backdrop(place: Place, trip: Trip, sky_top: Int = -400) {
  climate = climate_of(trip)

  <rect x="-5" y={sky_top} width="410" height={285 - sky_top} fill={climate.sky}/>
  match place {
    :harbor => <Harbor climate={climate}/>
    :parlor => <Parlor climate={climate}/>
    :theater => <Theater/>
    :night => <Night climate={climate}/>
    :hillside => <Hillside climate={climate}/>
    :square => <Square climate={climate}/>
    :chapel => <Chapel climate={climate}/>
    :lighthouse => <LighthouseByDay climate={climate}/>
    :lighthouse_by_night => <LighthouseByNight/>
    :lighthouse_in_sleet => <LighthouseInSleet/>
  }
}

view Harbor(climate: Climate) {
  <path
    fill="#fffefb"
    stroke="none"
    d="M28 56q2-16 18-13 10-16 28-4 18-2 18 17zM300 40q4-13 18-10 12-12 26 0 14-2 15 10z"
  />
  <path fill={climate.far} d="M-5 150 40 96l34 34 30-20 60 42zM250 150l60-50 30 24 30-36 40 62z"/>
  <rect fill="#5b9bc4" x="-5" y="148" width="410" height="90" rx="0"/>
  <path fill="#fffaf0" d="M218 134h34v20h-34z"/>
  <path fill="#c8483c" d="M196 152h80l-12 20h-56z"/>
  <path d="M240 134v-28M226 143h4M238 143h4M196 58q7-8 13 0 6-8 13 0M236 40q5-6 10 0 5-6 10 0"/>
  <path
    stroke="#d7f0f7"
    stroke-width="2.4"
    d="M20 176q8 6 16 0t16 0M340 184q8 6 16 0t16 0M190 200q8 6 16 0t16 0"
  />
  <rect fill="#c99a62" x="-5" y="226" width="410" height="60" rx="0"/>
  <path
    stroke="#9c7040"
    stroke-width="2"
    d="M0 244h400M0 264h400M60 228v16M200 228v16M340 228v16M130 244v20M270 244v20"
  />
  <rect fill="#6b4a33" x="18" y="198" width="20" height="40" rx="4"/>
}

view Parlor(climate: Climate) {
  <rect fill={climate.wall} x="-5" y="-400" width="410" height="630" rx="0"/>
  <rect fill="#fffaf0" x="-5" y="176" width="410" height="54" rx="0"/>
  <rect fill="#b98350" x="-5" y="228" width="410" height="60" rx="0"/>
  <ellipse fill="#c8483c" cx="210" cy="260" rx="160" ry="15"/>
  <rect fill={climate.sky} x="186" y="36" width="78" height="96" rx="2"/>
  <path d="M225 36v96M186 84h78"/>
  <path fill="#d9788f" d="M176 28h28q0 60-18 112h-10zM274 28h-28q0 60 18 112h10z"/>
  <path d="M168 28h114"/>
  <rect fill="#f0c654" x="22" y="44" width="50" height="62" rx="2"/>
  <ellipse fill="#6d6577" cx="47" cy="75" rx="15" ry="21"/>
  <circle fill="#fffaf0" cx="350" cy="58" r="20"/>
  <path d="M350 46v12l8 5"/>
  <path fill="#5f8a52" d="M34 204Q8 184 14 158q18 12 20 36 0-34 18-48 8 34-12 58z"/>
  <path fill="#c9681f" d="M18 202h38l-6 36H24z"/>
}

view Theater() {
  <rect fill="#3a3550" x="-5" y="-5" width="410" height="240" rx="0"/>
  <rect fill="#b98350" x="-5" y="228" width="410" height="60" rx="0"/>
  <path fill="rgb(255 242 168 / 0.35)" stroke="none" d="M170 0h50l10 268H50z"/>
  <path
    fill="#b4262f"
    d="M-5-5h80Q72 100 24 150q14 40 10 84H-5zM405-5h-80q3 105 51 155-14 40-10 84h39z"
  />
  <path
    stroke="#7d1a24"
    stroke-width="2.4"
    d="M24 20q0 70-14 120M48 20q-2 70-30 124M376 20q0 70 14 120M352 20q2 70 30 124"
  />
  <path
    fill="#c8343c"
    d="M-5-400h410v417q-41 30-82 0-41 30-82 0-41 30-82 0-41 30-82 0-41 30-82 0z"
  />
  <Cord color="#f0c654" width={4} path="M0 152l24-2M400 152l-24-2"/>
}

view Night(climate: Climate) {
  <rect fill="#23264d" x="-5" y="-400" width="410" height="685" rx="0"/>
  <path stroke={climate.glow} stroke-width="34" opacity="0.35" d="M-10 96Q60 30 150 66t260-10"/>
  <path
    stroke="#fff7d6"
    stroke-width="3"
    d="M30 30h0M84 112h0M120 22h0M210 100h0M250 20h0M290 120h0M380 112h0M20 140h0M190 40h0"
  />
  <path fill="#fff2a8" d="M346 22a26 26 0 1 0 26 38 22 22 0 0 1-26-38z"/>
  <path fill="#3c4172" d="M-5 200l70-46 60 38 80-40 90 46 50-26 60 28v40H-5z"/>
  <path fill="#5d6499" d="M-5 226q100-16 205-4t205-4v70H-5z"/>
  <path fill="#2b2433" d="M214 218v-22l17-14 17 14v22z"/>
  <rect fill="#fbd03b" x="225" y="196" width="12" height="12" rx="0"/>
}

view Hillside(climate: Climate) {
  <circle fill="#fff2a8" cx="340" cy="52" r="24"/>
  <path
    fill="#fffefb"
    stroke="none"
    d="M30 62q2-16 18-13 10-16 28-4 18-2 18 17zM196 44q4-13 18-10 12-12 26 0 14-2 15 10z"
  />
  <path fill={climate.far} d="M-5 160Q70 84 160 150q70-60 140-20t105 10v80H-5z"/>
  <path fill={climate.land} d="M-5 196q110-40 220-10t190-10v110H-5z"/>
  <Cord color="#8c5c33" width={6} path="M40 196v-44"/>
  <path fill="#4f7d55" d="M40 92q24 6 20 30 16 30-20 38-36-8-20-38-4-24 20-30z"/>
  <Cord color="#b98350" width={2} path="M330 192v-26M360 189v-26M390 183v-26M322 178l84-12"/>
  <path d="M30 250l3-8 4 8M210 232l3-8 4 8M372 256l3-8 4 8"/>
}

view Square(climate: Climate) {
  <path fill="#fffaf0" d="M-5 90h96v130H-5zM190 60h56v160h-56zM300 104h105v116H300z"/>
  <path fill="#f4b8c2" d="M91 124h99v96H91zM246 134h54v86h-54z"/>
  <path fill="#c9681f" d="M-10 90l14-22h78l14 22zM184 60l34-36 34 36zM294 104l14-22h100v22z"/>
  <path
    fill="#3f6fb5"
    d="M14 110h18v28H14zM54 110h18v28H54zM356 124h18v28h-18zM28 220v-42q14-16 28 0v42z"
  />
  <path fill="#3a3550" d="M207 104V84q11-14 22 0v20z"/>
  <rect fill={climate.far} x="-5" y="218" width="410" height="70" rx="0"/>
  <path
    stroke="#a87a48"
    stroke-width="2"
    d="M20 244h24M180 236h24M220 266h24M360 250h24M50 270h24"
  />
  <path d="M-5 16q100 44 195 4M246 66q80-10 160-50"/>
  <path fill="#d9503f" d="M24 27l18 5-12 16zM108 39l18-1-8 18zM330 47l17-6-2 19z"/>
  <path fill="#1f9a8b" d="M66 37l18 2-10 17zM150 33l17-5-3 19zM286 59l18-4-5 19z"/>
}

view Chapel(climate: Climate) {
  <rect fill="#efe6d8" x="-5" y="-400" width="410" height="635" rx="0"/>
  <rect fill="#c9bba4" x="-5" y="228" width="410" height="60" rx="0"/>
  <path fill="#b4262f" d="M170 228h80l110 60H50z"/>
  <path fill="#3f6fb5" d="M180 160V70q30-60 60 0v90z"/>
  <path fill="#f0c654" d="M210 72l22 34-22 34-22-34z"/>
  <circle fill="#d9503f" cx="210" cy="106" r="9"/>
  <path fill={climate.sky} d="M28 150V84q20-42 40 0v66zM340 150V84q20-42 40 0v66z"/>
  <path d="M48 64v86M28 110h40M360 64v86M340 110h40M210 40v32M210 140v20"/>
  <Cord color="#8c5c33" width={7} path="M-5 50 205-42 405 50"/>
  <path fill="#8c5c33" d="M-5 196h56v52H-5zM405 196h-46v52h46z"/>
}

view LighthouseByDay(climate: Climate) {
  <Lighthouse sea="#5b9bc4" land={climate.land}/>
  <path d="M60 116q7-8 13 0 6-8 13 0"/>
}

view LighthouseByNight() {
  <rect fill="#23264d" x="-5" y="-400" width="410" height="685"/>
  <path
    stroke="#fff7d6"
    stroke-width="3"
    d="M24 122h0M62 146h0M150 14h0M272 16h0M284 116h0M316 148h0M386 140h0M70-40h0M210-70h0M340-30h0"
  />
  <path fill="#fff2a8" d="M344 94a17 17 0 1 0 17 25 14 14 0 0 1-17-25z"/>
  <Lighthouse sea="#31487c" land="#527069"/>
}

view LighthouseInSleet() {
  <rect fill="#1f2438" x="-5" y="-400" width="410" height="685"/>
  <path
    fill="#434a66"
    stroke="none"
    d="M-5 136q6-22 28-17 16-22 40-4 26-2 26 21zM280 124q4-22 28-18 18-24 44-4 34-6 40 22zM236 20q4-18 24-14 16-20 38-2 22-2 24 16z"
  />
  <Lighthouse sea="#2c3f63" land="#66798a"/>
  <g class="sleet" stroke="#c5d8ec" stroke-width="2" stroke-dasharray="13 19 0 24">
    for i in 0..36 {
      <path stroke-dashoffset={i * 23} d="M{i * 20} -400l-300 685"/>
    }
  </g>
}

view Lighthouse(sea: Literal, land: Literal) {
  <path fill="rgb(255 246 190 / 0.85)" stroke="none" d="M222 52-5 6v90zM222 52 405 14v76z"/>
  <rect fill={sea} x="-5" y="168" width="410" height="80" rx="0"/>
  <path stroke="#d7f0f7" stroke-width="2.4" d="M14 186q8 6 16 0t16 0M350 190q8 6 16 0t16 0"/>
  <path fill={land} d="M-5 232q90-20 170-28t240 20v62H-5z"/>
  <path class="lighthouse" fill="#fffaf0" d="M205 70h34l12 140h-58z"/>
  <path fill="#c8483c" d="M203 98h38l2 26h-42zM198 152h48l2 26h-52zM204 40l18-18 18 18z"/>
  <rect fill="#fbd03b" x="209" y="40" width="26" height="26" rx="0"/>
  <rect fill="#2b2433" x="199" y="65" width="46" height="5" rx="1"/>
  <path fill="#3a3550" d="M215 210v-16q7-10 14 0v16z"/>
}
