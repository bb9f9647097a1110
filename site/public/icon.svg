<svg xmlns="http://www.w3.org/2000/svg" viewBox="-104 -104 208 208" fill="#b8352b">
  <path id="arm" d="M0 0A50 50 0 0 0 0-100A25 25 0 0 0 0-50A25 25 0 0 1 0 0"/>
  <use href="#arm" transform="rotate(90)"/>
  <use href="#arm" transform="rotate(180)"/>
  <use href="#arm" transform="rotate(270)"/>
</svg>
