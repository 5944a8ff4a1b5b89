// Draws Wren, the puppet that the library's faces belong to.
import ./face { Batch, Pose }
import ./outline { eye_radius, eye_x, eye_y }

// The gradients that every drawing shares. Draw this once.
pub view Lighting() {
  <svg class="lighting" aria-hidden="true">
    <defs>
      <radialGradient id="skin-light" cx="0.38" cy="0.34" r="0.75">
        <stop offset="0" stop-color="#fff" stop-opacity="0.3"/>
        <stop offset="0.55" stop-color="#fff" stop-opacity="0"/>
        <stop offset="0.56" stop-color="#8a3b1e" stop-opacity="0"/>
        <stop offset="1" stop-color="#8a3b1e" stop-opacity="0.4"/>
      </radialGradient>
      <radialGradient id="blush">
        <stop offset="0" stop-color="#e8604c" stop-opacity="0.45"/>
        <stop offset="1" stop-color="#e8604c" stop-opacity="0"/>
      </radialGradient>
      <linearGradient id="oilskin" x1="0" y1="0" x2="1" y2="0.6">
        <stop offset="0" stop-color="#ffd550"/>
        <stop offset="1" stop-color="#d9930d"/>
      </linearGradient>
    </defs>
  </svg>
}

// A face as it lies in its box.
pub view Plate(pose: Pose, batch: Batch) {
  <svg class="plate" viewBox="-88 26 176 176" aria-hidden="true">
    <Features pose={pose} batch={batch}/>
  </svg>
}

// The whole puppet, wearing a face.
pub view Puppet(pose: Pose, batch: Batch) {
  <svg class="puppet" viewBox="-130 -22 260 280" aria-hidden="true">
    <path class="coat" d="M-92 258C-90 214 -58 196 0 196S90 214 92 258Z"/>
    <path
      class="hood"
      d="M0 -12C58 -12 98 36 98 104C98 168 56 208 0 208S-98 168 -98 104C-98 36 -58 -12 0 -12Z"
    />
    <path
      class="hood-lining"
      d="M0 8C50 8 84 46 84 106C84 162 48 199 0 199S-84 162 -84 106C-84 46 -50 8 0 8Z"
    />
    <path
      class="hair"
      d="M0 14C52 14 79 52 79 104C79 128 78 150 66 164C50 186 -50 186 -66 164C-78 150 -79 128 -79 104C-79 52 -52 14 0 14Z"
    />
    <path class="scarf" d="M-44 176H44C52 196 40 216 0 216S-52 196 -44 176Z"/>
    <path class="cord" d="M-22 210C-28 224 -20 232 -26 246M22 210C28 222 22 230 29 242"/>
    <Features pose={pose} batch={batch}/>
    <path
      class="hair"
      d="M-70 88C-74 40 -42 16 0 16S74 40 70 88C66 66 58 50 46 42L42 47L30 36L20 42L8 33L-4 41L-16 33L-28 43L-38 38C-56 48 -66 66 -70 88Z"
    />
  </svg>
}

view Features(pose: Pose, batch: Batch) {
  <path class="skin" d={outline.plate(pose)} fill={batch.skin}/>

  <path d={outline.plate(pose)} fill="url(#skin-light)"/>

  // Wren's face is printed in two pieces, which meet behind her eyes.
  <path class="seam" d="M-66 93Q0 99 66 93"/>
  <Side pose={pose} batch={batch} glint={-3.5}/>
  <g transform="scale(-1 1)"><Side pose={pose} batch={batch} glint={3.5}/></g>
  <ellipse class="nose" cx="0" cy="117" rx="8.5" ry="6.5"/>
  <ellipse class="shine" cx="-2.5" cy="114.5" rx="3" ry="1.8"/>
  <path class="lips" d={outline.mouth(pose)}/>
  <path class="mouth" d={outline.mouth(pose)}/>
  <path class="tongue" d={outline.tongue(pose)}/>
  <path class="teeth" d={outline.teeth(pose)}/>
}

// `glint` moves the light in the eye, which stays on the left when the rest is mirrored.
view Side(pose: Pose, batch: Batch, glint: F64) {
  <circle cx="44" cy={124.0 - F64(pose.lip_curl) * 0.1} r="19" fill="url(#blush)"/>
  <path class="freckles" d="M34 118h0M42 116h0M39 124h0M48 122h0"/>
  <circle class="eye" cx={eye_x} cy={eye_y} r={eye_radius}/>
  <circle class="iris" cx={eye_x - 2.0} cy={eye_y + 1.0} r="9.5"/>
  <circle class="eye" cx={eye_x - 2.0 + glint} cy={eye_y - 2.5} r="3"/>
  <path class="lid" d={outline.lower_lid(pose)} fill={batch.skin}/>
  <path class="lid upper" d={outline.upper_lid(pose)} fill={batch.skin}/>
  <path class="brow" d={outline.brow(pose)}/>
}
