.plaque {
  --screw: #5d4312 0 3px, #f8e7ae 4px, transparent 5px;
  padding: 22px 26px;
  border-radius: 6px;
  background:
    radial-gradient(circle at 16px 16px, var(--screw)),
    radial-gradient(circle at calc(100% - 16px) 16px, var(--screw)),
    radial-gradient(circle at 16px calc(100% - 16px), var(--screw)),
    radial-gradient(circle at calc(100% - 16px) calc(100% - 16px), var(--screw)),
    linear-gradient(135deg, #d7ae57, #f3da92 30%, #d9b25c 60%, #e9c978);
  color: #33230a;
  text-align: center;
  text-shadow: 0 1px #fff6;
  box-shadow: inset 0 0 0 5px #b58a35, inset 0 0 0 6px #6d4f17, 0 6px 20px #0008;
}

h2 { font-size: 1.5em; font-variant: small-caps }
.dedication { font-style: italic }

dl {
  display: flex;
  flex-wrap: wrap;
  justify-content: center;
  gap: 0.7em 2em;
  margin-top: 10px;
  padding-top: 12px;
  border-top: 3px double #6d4f17;
}

dl > div { flex: 0 1 23em }
dt { color: inherit; font-size: 1em; font-weight: 700; font-variant: small-caps }
dd { font-size: 0.95em }

.admitted { color: #7c0a31 }
.blank { color: #5d4718 }
