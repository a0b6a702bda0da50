// A cameo of a guest or an aunt. It's drawn round the origin, with a radius of 32.
import ../cast { Hairdo, Look, Ornament }

pub view Portrait(look: Look) {
  <g class="portrait">
    <circle r="32" fill={look.backdrop}/>
    <path d={hair_behind(look.hairdo)} fill={look.hair}/>
    <path d="M-5 10h10v12h-10z" fill={look.skin}/>
    <path
      d="M-22 23.2Q-18 17-6 16L0 22 6 16Q18 17 22 23.2A32 32 0 0 1-22 23.2z"
      fill={look.clothes}
    />
    <ellipse cy="-2" rx="14" ry="16" fill={look.skin}/>
    <path
      class="cheeks"
      d="M-12 4a3.5 2.6 0 1 0 7 0 3.5 2.6 0 1 0-7 0M5 4a3.5 2.6 0 1 0 7 0 3.5 2.6 0 1 0-7 0"
    />
    <path d={hair_in_front(look.hairdo)} fill={look.hair}/>
    <Adornment ornament={look.ornament} hair={look.hair}/>
    <path class="eyes" d="M-5.5-2v1M5.5-2v1"/>
    <path class="mouth" d="M-3.2 7.5q3.2 2.6 6.4 0"/>
  </g>
}

// A portrait to use among text.
pub view Cameo(look: Look) {
  <svg class="cameo" viewBox="-32 -32 64 64" aria-hidden="true"><Portrait look={look}/></svg>
}

table hair_behind(hairdo: Hairdo) -> Literal {
  :bob              => "M-17 12Q-24-22 0-22T17 12z"
  :bun              => "M-8-20a8 7.5 0 1 1 16 0z"
  :long             => "M-19 22Q-23-22 0-22T19 22z"
  :curls            => "M-14 10a7 7 0 0 1-5-12 7 7 0 0 1 2-13 8 8 0 0 1 11-8 9 9 0 0 1 12 0 8 8 0 0 1 11 8 7 7 0 0 1 2 13 7 7 0 0 1-5 12z"
  :bald             => "M-13 4q-7-8-1-16h28q6 8-1 16z"
  :parted or :quiff => "M0 0"
}

table hair_in_front(hairdo: Hairdo) -> Literal {
  :bob    => "M-15-4Q-16-21 0-21T15-4L12-8H-12z"
  :parted => "M-14.5 0Q-19-21-2-22 18-23 14.5 0 13-8 9-12-1-7-10-11-13-7-14.5 0z"
  :bun    => "M-14.5 3Q-20-21 0-21T14.5 3Q12-10 0-14-12-10-14.5 3z"
  :long   => "M-15 4Q-18-21 0-21T15 2Q12-7 6-13-4-5-12-5z"
  :curls  => "M-15-4Q-16-20 0-20T15-4Q10-6 9-11 4-8 0-12-4-8-9-11-10-6-15-4z"
  :quiff  => "M-14.5 0Q-18-14-12-18-10-28 10-26L7-23Q19-22 14.5 0 13-8 10-11 0-14-10-10z"
  :bald   => "M-9-6l6-1.6v1.8zM-8 6q4-5 8-2 4-3 8 2-4 1-8-.5Q-4 7-8 6z"
}

view Adornment(ornament: Ornament, hair: Literal) {
  match ornament {
    :headband => {
      <path d="M11-13Q9-27 19-29 22-19 11-13z" fill="#fff8ea"/>
      <path d="M-16-11q16-6 32 0" fill="none" stroke="#e3b64f" stroke-width="3.4"/>
    }
    :monocle => <path class="wire gold" d="M10.5-1.5a5 5 0 1 0-10 0 5 5 0 1 0 10 0q5 10 1 21"/>
    :flower => {
      <path
        d="M10-19a3.4 3.4 0 1 1 6 0 3.4 3.4 0 1 1 2 6 3.4 3.4 0 1 1-5 3 3.4 3.4 0 1 1-5-3 3.4 3.4 0 1 1 2-6z"
        fill="#fff8ea"
      />
      <circle cx="13" cy="-14.6" r="2.2" fill="#e3a12f"/>
    }
    :spectacles => <Lenses/>
    :lorgnette => {
      <Lenses/>
      <path class="wire gold" d="M11 0l6 23"/>
    }
    :pearls => <path class="pearls" d="M-9 18q9 14 18 0"/>
    :bow_tie => <path d="M0 20l-8-4v9l8-4 8 4v-9z" fill="#d6403f"/>
    :beret => <path d="M-17-9Q-25-22-3-26l1-3h2v3Q19-25 17-14 0-17-17-9z" fill="#b8323f"/>
    :beard => {
      <path d="M-14-1Q-15 20 0 20T14-1Q11 6 6 4 0 2-6 4-11 6-14-1z" fill={hair}/>
      <ellipse cy="8.4" rx="4.6" ry="2.6" fill="#e0a089"/>
    }
    :boater => {
      <path d="M-13-25h26v11h8v3.4h-42V-14h8z" fill="#f0d488"/>
      <path d="M-13-18.5h26v4.5h-26z" fill="#27466e"/>
    }
    :earrings => <path d="M-14 4l2.6 5-2.6 4-2.6-4zM14 4l2.6 5-2.6 4-2.6-4z" fill="#f0c95c"/>
    :scarf => <path d="M-9 13q9 5 18 0l1 6-3 2 3 9-7 1-1-9q-7 0-12-3z" fill="#e08a2e"/>
    :plumed_hat => {
      <path d="M5-20Q8-36 25-34 24-21 5-20z" fill="#f6dbe4"/>
      <path d="M-25-9q3-6 12-8 1-11 13-11t13 11q9 2 12 8-25-6-50 0z" fill="#b65c8c"/>
    }
    :turban => {
      <path d="M-16-4Q-22-27 0-27T16-4Q8-7 0-14-8-7-16-4z" fill="#6a44b0"/>
      <path d="M0-17Q-7-28 2-38 7-27 0-17z" fill="#ffe9ad"/>
      <circle cy="-16" r="3" fill="#f0c95c"/>
    }
  }
}

view Lenses() {
  <path
    class="wire"
    d="M-1-1.5a4.8 4.8 0 1 0-9.6 0 4.8 4.8 0 1 0 9.6 0h2a4.8 4.8 0 1 0 9.6 0 4.8 4.8 0 1 0-9.6 0"
  />
}
