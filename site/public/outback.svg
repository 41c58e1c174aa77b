<svg xmlns="http://www.w3.org/2000/svg" viewBox="0 0 1600 300" preserveAspectRatio="xMidYMax slice">
  <circle cx="1010" cy="168" r="74" fill="#f6b94b"/>
  <path d="M0 200 90 192l34-44h170l40 46 330 8 280-8 150 4 38-34h120l26 20h90l34 16 198 4v96H0z" fill="#e39a68"/>
  <path d="M0 232q260-30 560-8t560-4 480 6v74H0z" fill="#cf6b38"/>
  <path d="M0 268q380-26 800-6t800-8v46H0z" fill="#a8451c"/>
  <g fill="none" stroke="#6b2c14" stroke-width="3.500" stroke-linecap="round">
    <path d="m1180 262 22-150 22 150m-40-26 31-34-21-32m25 66-30-34 20-32m-25 66h36m-31-34h26"/>
    <circle cx="1202" cy="104" r="24" stroke-width="24" stroke-dasharray="6.300 6.270" stroke-linecap="butt"/>
    <path d="M1202 104h58"/>
    <path d="M420 256q4-40-8-72m9 44q14-16 22-42M690 262v-44"/>
    <path d="M730 262v-22m44 23v-22m44 24v-22m44 23v-22m-132 2 132 4m-132 5 132 4" stroke-width="2.500"/>
  </g>
  <path d="m1250 104 28-14v28zM1244 222h54v40h-54z" fill="#6b2c14"/>
  <g fill="#66743f">
    <ellipse cx="402" cy="176" rx="38" ry="19"/>
    <ellipse cx="450" cy="178" rx="30" ry="15"/>
    <ellipse cx="426" cy="156" rx="30" ry="16"/>
  </g>
  <rect x="668" y="196" width="46" height="26" rx="12" fill="#1f6f78"/>
  <path d="m660 199 22-4 3 16-22 4z" fill="#fffaf0"/>
</svg>
