// What the scripts share.
import { after } from "node:test";
import { openTab, serve } from "./chromium.mjs";

// Opens the built site in a tab of its own. Both are closed when the script's tests are over.
export async function openSite() {
  const site = await serve(process.env.SITE);
  const tab = await openTab();
  after(() => Promise.all([tab.close(), site.close()]));
  await tab.call("Page.navigate", { url: site.origin });
  return { site, tab };
}

export const upTo = (count) => Array.from({ length: count }, (_, index) => index + 1);
