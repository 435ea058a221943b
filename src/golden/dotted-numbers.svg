<svg xmlns="http://www.w3.org/2000/svg" width="760" height="615" viewBox="0 0 760 615">
<title>Passage structure</title>
<rect width="760" height="615" fill="#fffdf8"/>
<text class="title" x="720" y="65" direction="ltr" text-anchor="end" font-family="Georgia, &#39;Times New Roman&#39;, &#39;Liberation Serif&#39;, serif" font-size="26" font-weight="400" fill="#26221c" xml:space="preserve">Passage structure</text>
<text class="heading" x="720" y="92" direction="ltr" text-anchor="end" font-family="Helvetica, Arial, &#39;Liberation Sans&#39;, sans-serif" font-size="15" font-weight="700" fill="#26221c" xml:space="preserve">No pattern: no arrangement scores more than a single echo.</text>
<rect class="track" x="350" y="108" width="300" height="11" rx="4" fill="#ddd7ca"/>
<rect class="bar" x="500" y="108" width="150" height="11" rx="4" fill="#26221c"/>
<text class="note" x="720" y="117" direction="ltr" text-anchor="end" font-family="Helvetica, Arial, &#39;Liberation Sans&#39;, sans-serif" font-size="13" font-weight="400" fill="#26221c" xml:space="preserve">mirrored</text>
<text class="note" x="340" y="117" direction="ltr" text-anchor="end" font-family="Helvetica, Arial, &#39;Liberation Sans&#39;, sans-serif" font-size="13" font-weight="400" fill="#26221c" xml:space="preserve">120 of 240 points, 1 of 2 echoes</text>
<rect class="track" x="350" y="127" width="300" height="11" rx="4" fill="#ddd7ca"/>
<rect class="bar" x="500" y="127" width="150" height="11" rx="4" fill="#a39b8b"/>
<text class="note" x="720" y="136" direction="ltr" text-anchor="end" font-family="Helvetica, Arial, &#39;Liberation Sans&#39;, sans-serif" font-size="13" font-weight="400" fill="#26221c" xml:space="preserve">parallel</text>
<text class="note" x="340" y="136" direction="ltr" text-anchor="end" font-family="Helvetica, Arial, &#39;Liberation Sans&#39;, sans-serif" font-size="13" font-weight="400" fill="#26221c" xml:space="preserve">120 of 240 points, 1 of 2 echoes</text>
<polyline class="rule" points="720,158 40,158" fill="none" stroke="#ddd7ca" stroke-width="1" stroke-linejoin="round"/>
<polyline class="bracket" points="614,197 682,197 682,238 614,238" fill="none" stroke="#1f5f8b" stroke-width="3" stroke-linejoin="round"/>
<text class="tag" x="672" y="191" direction="rtl" text-anchor="start" font-family="Helvetica, Arial, &#39;Liberation Sans&#39;, sans-serif" font-size="13" font-weight="400" fill="#1f5f8b" xml:space="preserve">אב</text>
<rect class="badge" x="585" y="186" width="29" height="22" rx="4" fill="#1f5f8b"/>
<text class="letter" x="600" y="201" direction="ltr" text-anchor="middle" font-family="Helvetica, Arial, &#39;Liberation Sans&#39;, sans-serif" font-size="13" font-weight="700" fill="#fff" xml:space="preserve">A</text>
<text class="tag" x="672" y="232" direction="rtl" text-anchor="start" font-family="Helvetica, Arial, &#39;Liberation Sans&#39;, sans-serif" font-size="13" font-weight="400" fill="#1f5f8b" xml:space="preserve">אב</text>
<rect class="badge" x="585" y="227" width="29" height="22" rx="4" fill="#1f5f8b"/>
<text class="letter" x="600" y="242" direction="ltr" text-anchor="middle" font-family="Helvetica, Arial, &#39;Liberation Sans&#39;, sans-serif" font-size="13" font-weight="700" fill="#fff" xml:space="preserve">A′</text>
<path class="left-out" d="M480,274 A24,18 0 0 0 480,310" fill="none" stroke="#6b655a" stroke-width="1.5" stroke-dasharray="5 3" stroke-opacity="1.00"/>
<text class="arc_end" x="485" y="278" direction="rtl" text-anchor="end" font-family="Helvetica, Arial, &#39;Liberation Sans&#39;, sans-serif" font-size="12" font-weight="400" fill="#6b655a" xml:space="preserve">3.</text>
<text class="arc_end" x="485" y="314" direction="rtl" text-anchor="end" font-family="Helvetica, Arial, &#39;Liberation Sans&#39;, sans-serif" font-size="12" font-weight="400" fill="#6b655a" xml:space="preserve">4.</text>
<text class="number" x="702" y="201" direction="rtl" text-anchor="end" font-family="Helvetica, Arial, &#39;Liberation Sans&#39;, sans-serif" font-size="12" font-weight="400" fill="#6b655a" xml:space="preserve">⁨1.⁩</text>
<text class="wording" x="575" y="203" direction="rtl" text-anchor="start" font-family="Georgia, &#39;Times New Roman&#39;, &#39;Liberation Serif&#39;, serif" font-size="18" font-weight="400" fill="#26221c" xml:space="preserve">שלום</text>
<text class="number" x="702" y="242" direction="ltr" text-anchor="start" font-family="Helvetica, Arial, &#39;Liberation Sans&#39;, sans-serif" font-size="12" font-weight="400" fill="#6b655a" xml:space="preserve">2a.</text>
<text class="wording" x="575" y="244" direction="rtl" text-anchor="start" font-family="Georgia, &#39;Times New Roman&#39;, &#39;Liberation Serif&#39;, serif" font-size="18" font-weight="400" fill="#26221c" xml:space="preserve">שלום</text>
<text class="number" x="702" y="278" direction="rtl" text-anchor="end" font-family="Helvetica, Arial, &#39;Liberation Sans&#39;, sans-serif" font-size="12" font-weight="400" fill="#6b655a" xml:space="preserve">3.</text>
<text class="wording" x="575" y="280" direction="rtl" text-anchor="start" font-family="Georgia, &#39;Times New Roman&#39;, &#39;Liberation Serif&#39;, serif" font-size="18" font-weight="400" fill="#26221c" xml:space="preserve">שלום</text>
<text class="number" x="702" y="314" direction="rtl" text-anchor="end" font-family="Helvetica, Arial, &#39;Liberation Sans&#39;, sans-serif" font-size="12" font-weight="400" fill="#6b655a" xml:space="preserve">4.</text>
<text class="wording" x="575" y="316" direction="rtl" text-anchor="start" font-family="Georgia, &#39;Times New Roman&#39;, &#39;Liberation Serif&#39;, serif" font-size="18" font-weight="400" fill="#26221c" xml:space="preserve">שלום</text>
<polyline class="rule" points="720,344 40,344" fill="none" stroke="#ddd7ca" stroke-width="1" stroke-linejoin="round"/>
<text class="heading" x="720" y="378" direction="ltr" text-anchor="end" font-family="Helvetica, Arial, &#39;Liberation Sans&#39;, sans-serif" font-size="15" font-weight="700" fill="#26221c" xml:space="preserve">In the mirrored pattern: 1 echo</text>
<text class="listed_tags" x="720" y="399" direction="rtl" text-anchor="start" font-family="Helvetica, Arial, &#39;Liberation Sans&#39;, sans-serif" font-size="13" font-weight="400" fill="#26221c" xml:space="preserve">אב</text>
<text class="note" x="500" y="399" direction="ltr" text-anchor="end" font-family="Helvetica, Arial, &#39;Liberation Sans&#39;, sans-serif" font-size="13" font-weight="400" fill="#6b655a" xml:space="preserve">120 points</text>
<text class="listed_lines" x="370" y="399" direction="ltr" text-anchor="end" font-family="Helvetica, Arial, &#39;Liberation Sans&#39;, sans-serif" font-size="13" font-weight="400" fill="#26221c" xml:space="preserve">⁨1.⁩ &amp; 2a.</text>
<text class="heading" x="720" y="437" direction="ltr" text-anchor="end" font-family="Helvetica, Arial, &#39;Liberation Sans&#39;, sans-serif" font-size="15" font-weight="700" fill="#26221c" xml:space="preserve">Left out of it (dashed arcs): 1 echo</text>
<text class="listed_tags" x="720" y="458" direction="rtl" text-anchor="start" font-family="Helvetica, Arial, &#39;Liberation Sans&#39;, sans-serif" font-size="13" font-weight="400" fill="#26221c" xml:space="preserve">גד</text>
<text class="note" x="500" y="458" direction="ltr" text-anchor="end" font-family="Helvetica, Arial, &#39;Liberation Sans&#39;, sans-serif" font-size="13" font-weight="400" fill="#6b655a" xml:space="preserve">120 points</text>
<text class="listed_lines" x="370" y="458" direction="rtl" text-anchor="start" font-family="Helvetica, Arial, &#39;Liberation Sans&#39;, sans-serif" font-size="13" font-weight="400" fill="#26221c" xml:space="preserve">3. &amp; 4.</text>
<text class="heading" x="720" y="496" direction="ltr" text-anchor="end" font-family="Helvetica, Arial, &#39;Liberation Sans&#39;, sans-serif" font-size="15" font-weight="700" fill="#26221c" xml:space="preserve">For comparison, the best parallel pattern: 1 echo</text>
<text class="listed_tags" x="720" y="517" direction="rtl" text-anchor="start" font-family="Helvetica, Arial, &#39;Liberation Sans&#39;, sans-serif" font-size="13" font-weight="400" fill="#26221c" xml:space="preserve">אב</text>
<text class="note" x="500" y="517" direction="ltr" text-anchor="end" font-family="Helvetica, Arial, &#39;Liberation Sans&#39;, sans-serif" font-size="13" font-weight="400" fill="#6b655a" xml:space="preserve">120 points</text>
<text class="listed_lines" x="370" y="517" direction="ltr" text-anchor="end" font-family="Helvetica, Arial, &#39;Liberation Sans&#39;, sans-serif" font-size="13" font-weight="400" fill="#26221c" xml:space="preserve">⁨1.⁩ &amp; 2a.</text>
<text class="note" x="720" y="550" direction="ltr" text-anchor="end" font-family="Helvetica, Arial, &#39;Liberation Sans&#39;, sans-serif" font-size="13" font-weight="400" fill="#6b655a" xml:space="preserve">An echo is two lines that share a tag. Each shared tag earns it 120 points, divided by the number of other </text>
<text class="note" x="720" y="569" direction="ltr" text-anchor="end" font-family="Helvetica, Arial, &#39;Liberation Sans&#39;, sans-serif" font-size="13" font-weight="400" fill="#6b655a" xml:space="preserve">lines with that tag and rounded up. The scores measure the tagging, and not the author&#39;s intent.</text>
</svg>
